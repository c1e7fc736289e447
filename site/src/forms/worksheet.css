form { max-width: none; grid-template-columns: minmax(0, 1fr); background: inherit; }

/* A thousand rows mustn't push the preview out of sight. */
textarea { field-sizing: fixed; height: 7.5rem; font-size: 0.85rem; white-space: pre; text-overflow: clip; }

#refusal { outline: none; }
#outcome { overflow-wrap: anywhere; }
#outcome:empty { display: none; }
p { margin: 0; }
.faults { display: grid; gap: 0.3rem; margin: 0; padding-inline-start: 1.2rem; }
.faults li { margin: 0; }

details { font-size: 0.9rem; }
dl { display: grid; grid-template-columns: 6rem 1fr; gap: 0.3rem 0.75rem; margin: 0.6rem 0 0; }
dt { font-weight: 600; }
dt, dd { margin: 0; }

/* The buttons stay in reach of a long preview. The offsets take up the dialog's padding. */
form > :global(footer) {
  position: sticky;
  bottom: -1.5rem;
  z-index: 3;
  margin-block: 0 -1.5rem;
  padding-block: 0.75rem 1rem;
  background: inherit;
}
