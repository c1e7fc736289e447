h2 { font-weight: 400; }

.tray {
  --beetle-width: 1.75rem;
  max-height: 13rem;
  overflow-y: auto;
  border: 1px solid var(--border);
  box-shadow: none;
}
.pair { display: grid; grid-template-columns: 8.5rem minmax(0, 1fr); gap: 0.9rem; }
fieldset .row { --gap: 0.5rem 1.5rem; }

@media (max-width: 40rem) {
  .pair { grid-template-columns: minmax(0, 1fr); gap: 0.6rem; }
  .tray { --beetle-width: 1.3rem; }
}
