h1 small {
  margin-inline-start: 0.4rem;
  color: var(--muted-foreground);
  font: 400 1rem var(--font-sans);
}

.hint { margin-top: 1.5rem; }

.fates { display: grid; grid-template-columns: 1.5fr 1.15fr 1fr; align-items: start; gap: 1.25rem; }
.fate { display: grid; gap: 0.5rem; outline: none; }
.fate :is(h2, p) { margin: 0; }
.fate h2 small {
  margin-inline-start: 0.3rem;
  color: var(--muted-foreground);
  font-size: inherit;
  font-weight: 400;
}

.fate-returned .drawer {
  --wood: light-dark(#a9d3bf, #24493b);
  --wood-edge: light-dark(#6fae93, #193429);
}
.fate-kept .drawer {
  --wood: light-dark(#cfc0e6, #3d3256);
  --wood-edge: light-dark(#a690ca, #2b233e);
}

.tray { --beetle-width: 2rem; }
.tray h3 { font: 400 1.05rem var(--font-sans); }
.tray .row { --gap: 0.25rem; }

.vacant { padding: 1.5rem 1rem; text-align: center; }
.permission { font-size: 0.85rem; }

.settled li { flex-wrap: wrap; justify-content: space-between; }
.settled li > span { flex-grow: 1; }

@media (max-width: 56rem) {
  .fates { grid-template-columns: 1fr; }
}

@media (max-width: 40rem) {
  .tray { --beetle-width: 1.7rem; }
  .tray button { padding-inline: 0.4rem; }
}
