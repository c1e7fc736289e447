.reconciliation { break-inside: avoid; }
td { vertical-align: baseline; }
td:first-child { min-width: 11rem; }
thead th { vertical-align: bottom; white-space: normal; }
thead th.number { width: 4.5rem; }

.as-lent { font-weight: 600; }
.returned-as, .no-longer-kept { padding-inline-start: 1.1rem; font-size: 0.87rem; }
.struck, .outcome { margin: 0.3rem 0 0; }

/* On a phone, each lot's figures go on a line below its name, so that none is out of sight. */
@media screen and (max-width: 40rem) {
  tr { display: grid; grid-template-columns: repeat(5, 1fr); }
  tr > :first-child { grid-column: 1 / -1; border-bottom: 0; }
  thead th:first-child { display: none; }
  .reconciliation table thead th.number {
    width: auto;
    padding-inline: 0;
    font-size: 0.7rem;
    align-content: end;
  }
  .reconciliation table td.number { padding: 0 0 0.35rem; border-top: 0; }
}
