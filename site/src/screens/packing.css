@media screen {
  .parcel { display: grid; grid-template-columns: minmax(0, 1fr) 16rem; align-items: start; gap: 2rem; }
  aside { position: sticky; top: 5rem; }
}

@media screen and (max-width: 56rem) {
  .parcel { grid-template-columns: minmax(0, 1fr); }
  aside { position: static; }
}
