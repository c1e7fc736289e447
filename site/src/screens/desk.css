.welcome {
  display: flex;
  flex-wrap: wrap;
  align-items: center;
  justify-content: space-between;
  gap: 0.5rem 1rem;
  padding: 0.6rem 1rem;
  border-radius: var(--radius);
  background: var(--selected);
}
.welcome p { margin: 0; }
.welcome button { background: var(--background); }

input[type="search"] { width: 17rem; max-width: 100%; }

.loan { display: grid; gap: 0.75rem; border: 0; padding: 0; }
.loan > header {
  margin: 0;
  display: flex;
  flex-wrap: wrap;
  align-items: baseline;
  justify-content: space-between;
  gap: 0.25rem 1rem;
}
h2 small {
  margin-inline-start: 0.4rem;
  color: var(--muted-foreground);
  font: 400 0.9rem var(--font-sans);
  white-space: nowrap;
}

.drawer { grid-template-columns: repeat(auto-fit, minmax(min(19rem, 100%), 1fr)); }

.lot { position: relative; transition: translate 0.15s, box-shadow 0.15s; }
.lot:hover, .lot:focus-within { translate: 0 -2px; box-shadow: 0 6px 14px rgb(0 0 0 / 0.3); }
.lot > header {
  margin: 0;
  display: grid;
  grid-template-columns: 1fr auto;
  align-items: baseline;
  gap: 0 0.5rem;
}
.lot > header small { grid-column: 1 / -1; }
.lot h3 { font-size: 1.15rem; }
.lot a { color: inherit; text-decoration: none; }

/* The whole tray is the link. */
.lot a::after { content: ""; position: absolute; inset: 0; z-index: 1; }

.left { color: var(--muted-foreground); font-variant-numeric: tabular-nums; }

.hole {
  width: var(--beetle-width);
  aspect-ratio: 2 / 3;
  background: radial-gradient(circle, var(--input) 1px, transparent 1.6px);
}

ul { display: grid; gap: 0.1rem; margin: 0; padding: 0; list-style: none; }
li {
  display: grid;
  grid-template-columns: minmax(1.4rem, auto) 1fr;
  align-items: baseline;
  gap: 0.5rem;
  margin: 0;
}
li b { font-weight: 600; text-align: end; font-variant-numeric: tabular-nums; }

.lot .waiting { margin-top: auto; color: var(--primary-text); font-size: 0.85rem; }
.lot .waiting + .waiting { margin-top: 0; }

@media print {
  .drawer { grid-template-columns: repeat(3, 1fr); }
  .loan > header { break-after: avoid; }
  .pins { display: none; }
}
