.new-lot {
  display: grid;
  grid-template-columns: 6rem 1fr 1.4fr auto;
  align-items: end;
  gap: 0.75rem;
  max-width: none;
}
.new-lot > button { align-self: end; }
.new-lot :global(.alert) { grid-column: 1 / -1; }

@media (max-width: 40rem) {
  .new-lot { grid-template-columns: 5rem 1fr; }
  .new-lot > :nth-child(n + 3) { grid-column: 1 / -1; }
}
