.change { display: grid; grid-template-columns: minmax(0, 1fr); margin: 0; padding: 0; border: 0; }
h3, p { margin: 0; }
h3 { font-size: 1.15rem; }

.label {
  display: flex;
  flex-wrap: wrap;
  align-items: baseline;
  justify-content: space-between;
  gap: 0 1rem;
}
.outcome { font-size: 0.87em; }
.badge { min-width: 5.5rem; margin-inline-start: 0.3rem; justify-content: center; }

.change :global(tr):has(.same) { color: var(--muted-foreground); }
.same { background: none; color: inherit; font-weight: 400; }

@media (max-width: 40rem) {
  .label { flex-direction: column; }
  .badge { min-width: 0; margin: 0; }
}
