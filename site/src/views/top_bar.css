header { grid-area: top; display: flex; flex-wrap: wrap; align-items: center; gap: 0.25rem 0.5rem; }
hgroup { display: flex; flex-wrap: wrap; align-items: baseline; gap: 0 0.75rem; margin: 0 auto 0 0; }
.evening { margin: 0; font: italic 1rem var(--font-heading); color: var(--dim); }
h1 { margin: 0; font: italic 1.55rem/1.2 var(--font-heading); color: #ffc9df; }
[role=timer] { margin: 0 0.5rem 0 0; font-size: 1.1rem; font-weight: 600; font-variant-numeric: tabular-nums; color: var(--gold); }

@media (width < 44rem) {
  header { gap: 0.25rem; }
  hgroup { justify-content: space-between; width: 100%; }
  [role=timer] { margin-right: auto; }
}
