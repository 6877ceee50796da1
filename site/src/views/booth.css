.booth {
  grid-area: booth;
  display: grid;
  grid-template-columns: minmax(0, 1fr) minmax(0, 1fr) minmax(18.5rem, 1.4fr);
  gap: 0.5rem;
}

[aria-pressed=true] { background: var(--gold); color: var(--ink); }

@media (width < 50rem) {
  .booth { grid-template-columns: repeat(2, minmax(0, 1fr)); }
  .booth > :global(.blend-panel) { grid-column: 1 / -1; }
}
