ul { margin: 0; padding: 0; list-style: none; }

.pair { display: grid; grid-template-columns: 1fr 1fr; gap: 0.35rem 0.4rem; margin: 0; padding: 0.45rem 0.75rem; border-bottom: 1px solid var(--edge); }
.pair p { grid-column: 1 / -1; margin: 0; font-size: 0.74rem; line-height: 1.3; color: var(--dim); }
.made_up { background: #17382f80; }
.made_up .prospects { color: #7ff0b8; }
.one_more_try .prospects { color: var(--gold); }
.not_tonight .prospects { color: #ffa3ac; }

.history { --portrait: 2.2rem; display: grid; grid-template-columns: auto 1fr; gap: 0.1rem 0.4rem; align-items: center; align-content: start; font-size: 0.82rem; line-height: 1.1; }
.history > :global(button) { position: relative; display: grid; grid-row: span 2; border-radius: 50%; }
.history small { font-size: 0.72rem; font-weight: 400; font-style: italic; color: var(--gold); }

/* The microphone on a portrait lights up while a call would work, and turns pink once it's made. */
.mic { position: absolute; right: -0.2rem; bottom: -0.3rem; display: grid; place-items: center; width: 1.1rem; height: 1.1rem; border-radius: 50%; background: var(--gold); box-shadow: 0 0 0 1.5px var(--panel); color: var(--ink); }
.mic :global(svg) { width: 0.75rem; height: 0.75rem; }
:global([aria-disabled=true]) > .mic { background: var(--edge); color: var(--dim); }
:global(.called) > .mic { background: #ff9cc4; color: var(--ink); }

.timing { grid-column: 1 / -1; margin-top: 0.2rem; font-size: 0.74rem; line-height: 1.3; }
.waiting { color: var(--gold); }
.sent_away { color: #7ff0b8; }
.gone { color: #ffa3ac; }

.memories { display: flex; gap: 0.55rem; }
.memory, .unknown { position: relative; display: grid; flex: none; place-items: center; width: 1.55rem; height: 1.55rem; }
.memory :global(.sleeve) { width: 100%; height: 100%; border-radius: 2px; }
.memory :global(.portrait) { --portrait: 0.85rem; position: absolute; right: -0.45rem; bottom: -0.2rem; box-shadow: 0 0 0 1.5px var(--mood); }
.unknown { border: 1px dashed #6b5476; border-radius: 2px; font-size: 0.7rem; color: var(--dim); }

@media (width < 24rem) {
  .pair { padding-inline: 0.5rem; }
}
