.sheet { --beetle-width: 1.35rem; display: flow-root; min-width: 0; overflow-wrap: anywhere; }
.sheet :is(h2, h4, p, dl, dd, ul) { margin: 0; }
.sheet :global(section) { margin-top: 1.9rem; padding: 0; border: 0; }
.sheet :global(h3) { margin: 0 0 0.5rem; font-size: 1.15rem; break-after: avoid; }

.sheet > header {
  display: flex;
  justify-content: space-between;
  align-items: start;
  gap: 1rem;
  margin: 0;
  padding-bottom: 0.75rem;
  border-bottom: 3px double var(--foreground);
}
h2 { font-size: 1.9rem; }
h2 small { margin-inline-start: 0.3rem; color: inherit; font-size: 1.15rem; white-space: nowrap; }
.dated { padding-top: 0.6rem; text-align: end; white-space: pre-line; }

.addresses { display: grid; grid-template-columns: 1fr 1fr; gap: 1.5rem; padding-block: 1rem; }
.addresses > div { display: block; }
.addresses dt {
  color: var(--muted-foreground);
  font-size: 0.75rem;
  letter-spacing: 0.08em;
  text-transform: uppercase;
}
.addresses dd { white-space: pre-line; }
.addresses dd::first-line { font-weight: 600; }

.contents {
  padding-block: 0.6rem;
  border-block: 1px solid var(--border);
  font: 600 1.3rem var(--font-heading);
}

.sheet :global(table) { width: 100%; margin: 0; }
.sheet :global(:is(th, td)) { height: auto; padding: 0.35rem 0.5rem; overflow-wrap: anywhere; }
.sheet :global(.number) { overflow-wrap: normal; }
.sheet :global(:is(th, td):first-child) { padding-inline-start: 0; }
.sheet :global(:is(th, td):last-child) { padding-inline-end: 0; }
.sheet :global(tfoot) { display: table-row-group; }
.sheet :global(tfoot :is(th, td)) {
  border-top: 1px solid var(--foreground);
  border-bottom: 0;
  color: inherit;
  font-size: inherit;
  font-weight: 600;
}

.box {
  display: grid;
  gap: 0.5rem;
  margin-top: 0.6rem;
  padding: 0.7rem 0.9rem;
  border: 1px solid var(--input);
  border-radius: 3px;
  break-inside: avoid;
}
.box.for-types { border: 2px solid var(--type-label); }
h4 { display: flex; justify-content: space-between; gap: 1rem; font-size: 1rem; }
h4 small { color: inherit; font-size: inherit; }

.lines { display: grid; gap: 0.15rem; padding: 0; list-style: none; }
.lines li {
  display: grid;
  grid-template-columns: max-content 1fr fit-content(40%);
  align-items: baseline;
  gap: 0.5rem;
  margin: 0;
}
.lines b { min-width: 1.4rem; text-align: end; font-variant-numeric: tabular-nums; }
.lines li > small { color: var(--muted-foreground); }
.retained h4 { margin-block: 0.5rem 0.2rem; break-after: avoid; }
.retained p { padding-block: 0.3rem; font-size: 0.85rem; }

footer {
  display: block;
  margin-top: 2rem;
  color: var(--muted-foreground);
  font-size: 0.85rem;
  break-inside: avoid;
}
.signatures { display: grid; grid-template-columns: 2fr 2fr 1fr; gap: 1.5rem; margin-top: 2.75rem; }
.signatures span { padding-top: 0.2rem; border-top: 1px solid var(--foreground); }

@media screen {
  .sheet {
    padding: clamp(1rem, 4vw, 2.75rem);
    background: var(--foam);
    box-shadow: 0 1px 3px rgb(0 0 0 / 0.2), 0 10px 30px rgb(0 0 0 / 0.08);
  }
}
