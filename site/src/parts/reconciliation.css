.reconciliation { break-inside: avoid; }
td { vertical-align: baseline; }
td:first-child { min-width: 11rem; }
thead th { vertical-align: bottom; white-space: normal; }
thead th.number { width: 4.5rem; }

.as-lent { font-weight: 600; }
.returned-as { padding-inline-start: 1.1rem; font-size: 0.87rem; }
.outcome { margin: 0.3rem 0 0; }

@media screen {
  .scroller { overflow-x: auto; }
}
