@import "stet/look";

@palette { color: #1f6b52; gray: warm }

:root {
  --font-heading: "Iowan Old Style", "Palatino Linotype", Palatino, Georgia, "Liberation Serif", serif;
  --font-size: 15px;
  --radius: 6px;

  --beetle-width: 1.6rem;

  --paper: light-dark(#f8f4ea, #1b1916);
  --foam: light-dark(#fffefa, #2a2723);
  --wood: light-dark(#c9a678, #4d3a26);
  --wood-edge: light-dark(#a67f4f, #33261a);
  --type-label: #c8322b;
  --paratype-label: #f3d65b;

  --sent: light-dark(#1f5a47, #3f8f73);
  --packed: light-dark(#5fb592, #86d6b5);
  --kept: light-dark(#7c5cb0, #b197de);
  --held: light-dark(#d3b07e, #b8935f);
}

@media screen {
  body, .shell { background: var(--paper); }
}

h1, h2, h3 { font-family: var(--font-heading); letter-spacing: 0; }
h1 { font-size: 2rem; }
h2 { font-size: 1.35rem; }
h1, dialog h2 { overflow-wrap: anywhere; }
.brand { font: 600 1.2rem var(--font-heading); }

dialog:not(.confirm) { width: min(36rem, 100vw - 2rem); max-width: none; }
dialog.worksheet { width: min(46rem, 100vw - 2rem); }

/* Museums keep beetles in small foam-lined trays, which sit in a wooden drawer. */
.drawer {
  display: grid;
  gap: 0.5rem;
  padding: 0.55rem;
  border: 3px solid var(--wood-edge);
  border-radius: 6px;
  background: var(--wood);
  box-shadow: inset 0 1px 5px rgb(0 0 0 / 0.3);
}

.tray {
  display: flex;
  flex-direction: column;
  gap: 0.6rem;
  min-width: 0;
  padding: 0.8rem 0.9rem;
  border-radius: 3px;
  background: var(--foam);
  box-shadow: 0 1px 2px rgb(0 0 0 / 0.3);
  overflow-wrap: anywhere;
  break-inside: avoid;
}

.tray :is(h3, p) { margin: 0; }

.lot-number { margin-inline-end: 0.4em; color: var(--foreground); font-weight: 600; }

.pins { display: flex; flex-wrap: wrap; gap: 0.15rem 0.1rem; }

/* Tables lie on a sheet of paper. A group's count of rows is hidden, since it isn't one of beetles. */
.paper {
  padding: 0.5rem 1.25rem;
  border: 1px solid var(--border);
  border-radius: var(--radius);
  background: var(--background);
}
.paper .table-group .table-count { display: none; }
.paper .table-group button { justify-content: start; padding-inline: 0; }
.paper .table-group svg { opacity: 1; }

.tools { --gap: 0.1rem; }

@media print {
  .screen-only, .shell > header { display: none !important; }
  html, body, .shell { background: none; }
  .drawer { padding: 0; border: 0; background: none; box-shadow: none; }
  .tray { border: 1px solid var(--border); box-shadow: none; }
}
