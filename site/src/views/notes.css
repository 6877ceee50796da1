.notes { display: flex; flex-direction: column; min-height: 0; overflow: hidden; border-radius: 12px; background: var(--panel); }
.notes :global([role=tablist]) { flex: none; margin: 0; padding-inline: 0.75rem; }
.notes :global([role=tab]) { font: 600 0.95rem var(--font-heading); }
.notes :global([role=tabpanel]) { margin: 0; padding: 0; overflow: hidden auto; scrollbar-width: thin; }

@media (width < 64rem) {
  /* The panel takes the focus, so all of it has to fit below a pinned hall. */
  .notes { grid-area: notes; max-height: var(--room-below-hall, none); }
}
