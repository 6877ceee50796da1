/* A narrow window makes the hall taller by this much. */
:root:has(.curb) { --curb-height: 2.6rem; }

.curb { position: relative; display: flex; align-items: center; gap: 0.1rem 0.75rem; min-height: var(--curb-height); padding: 0.2rem 0.6rem; border-top: 3px solid #6b5476; background: #1d1a40; }

/* More news than fits takes its room from the picture, so that nothing is cut off and no control moves. */
.news { flex: 1; min-width: 0; font-size: 0.85rem; line-height: 1.25; }
.news p { display: inline; margin: 0; }
time { color: var(--gold); white-space: nowrap; }

.rank { display: flex; gap: 0.25rem; min-width: 0; height: 1.9rem; margin: 0; padding: 0; list-style: none; }
.cab { flex: 0 1 4rem; width: 4rem; min-width: 0; margin: 0; }
svg { display: block; width: 100%; height: 100%; }
text { font-size: 11.5px; font-weight: 700; text-anchor: middle; fill: var(--ink); }
.wheels { stroke: #8b7a99; stroke-width: 7; stroke-linecap: round; }

@media (width < 44rem) {
  :root:has(.curb) { --curb-height: 4.5rem; }
  .curb { flex-direction: column-reverse; align-items: stretch; }
  .news { font-size: 0.75rem; }
}

@media (prefers-reduced-motion: no-preference) {
  .cab { animation: pull-up 0.8s ease-out; }
}

@keyframes pull-up { from { opacity: 0; translate: -3rem 0; } }
