h2 { margin: 1rem 0 0; font-size: 1.1rem; }
.shipments { display: grid; gap: 0.6rem; margin: 0; padding: 0; list-style: none; }
.shipments li { display: grid; justify-items: start; margin: 0; }
.shipments [aria-current] { color: inherit; font-weight: 600; text-decoration: none; }

aside > :global(button) { width: 100%; }

@media screen {
  .parcel {
    display: grid;
    grid-template-columns: minmax(0, 1fr) 16rem;
    align-items: start;
    gap: 2rem;
  }
  aside { position: sticky; top: 5rem; }
}

@media screen and (max-width: 56rem) {
  .parcel { grid-template-columns: minmax(0, 1fr); }
  aside { position: static; }
}
