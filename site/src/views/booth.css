.booth {
  grid-area: booth;
  display: grid;
  grid-template-columns: minmax(0, 1fr) minmax(0, 1fr) minmax(0, 1.4fr);
  gap: 0.5rem;
}

[aria-pressed=true] { background: var(--gold); color: var(--ink); }
