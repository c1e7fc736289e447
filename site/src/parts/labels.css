i { font-family: var(--font-heading); font-size: 1.08em; }

.type-tag {
  padding: 0.1em 0.4em;
  border-radius: 2px;
  background: var(--paratype-label);
  color: #3a2f05;
  font-size: 0.7rem;
  font-weight: 600;
  letter-spacing: 0.04em;
  text-transform: uppercase;
  vertical-align: 0.08em;
  white-space: nowrap;
  print-color-adjust: exact;
}
.type-tag.red { background: var(--type-label); color: white; }

.note { color: var(--muted-foreground); font-size: 0.87em; }

.due { white-space: nowrap; }
.due .badge { margin-inline-start: 0.25rem; }

.sent { --color: var(--sent); }
.packed { --color: var(--packed); }
.kept { --color: var(--kept); }
.held { --color: var(--held); }

.balance { display: grid; gap: 0.6rem; print-color-adjust: exact; }
.balance dl { display: flex; gap: 3.2rem; margin: 0; }
.balance dl > div {
  position: relative;
  display: flex;
  flex-direction: column-reverse;
  justify-content: start;
}
.balance dd { margin: 0; font: 600 1.9rem/1.15 var(--font-heading); }
.balance dt {
  color: var(--muted-foreground);
  font-size: 0.85rem;
  font-weight: 400;
  white-space: nowrap;
}

/* The figures read as an equation: borrowed = sent + packed + kept + held. */
.balance dl > div + div::before {
  content: "+";
  position: absolute;
  inset: 0.2rem auto auto -2rem;
  color: var(--muted-foreground);
  font-size: 1.2rem;
}
.balance dl > .sent::before { content: "="; }
.balance dl > div + div dt::before {
  content: "";
  display: inline-block;
  width: 0.55rem;
  height: 0.55rem;
  margin-inline-end: 0.35rem;
  border-radius: 50%;
  background: var(--color);
}

.bar {
  display: flex;
  height: 0.5rem;
  overflow: hidden;
  border-radius: 1rem;
  background: var(--secondary);
}
.bar span { background: var(--color); transition: flex-grow 0.3s; }

@media (max-width: 40rem) {
  .balance dl { justify-content: space-between; gap: 0.5rem; }
  .balance dd { font-size: 1.35rem; }
  .balance dt { font-size: 0.7rem; }
  .balance dl > div + div::before { inset: 0.15rem auto auto -1rem; font-size: 0.9rem; }
  .balance dl > div + div dt::before { margin-inline-end: 0.2rem; }
}
