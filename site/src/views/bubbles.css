/* It reaches from the top of the hall to the speakers' heads. A bubble rests on its floor, but one
   that's too tall for it grows downward, and so is never cut off. */
.bubbles { position: absolute; inset: calc(50% - 50cqh + 3px) 0 73.5%; display: grid; grid-template: minmax(0, 1fr) / minmax(0, 1fr); }

.bubble {
  --tail: 39%;
  position: relative;
  grid-area: 1 / 1;
  left: var(--x);
  /* This is a little less than the distance between two of window_xs, in room.stet. */
  width: 24.5%;
  margin: auto 0 0;
  padding: 0.4em 0.65em 0.5em;
  translate: -50% 0;
  border-radius: 0.8em;
  background: var(--cream);
  box-shadow: 0 0 0 3px var(--mood), 0 6px 16px #0009;
  color: var(--ink);
  font-size: clamp(0.68rem, min(1.55cqw, 3.2cqh), 1.1rem);
  line-height: 1.25;
}

.reply { --tail: 61%; }
b { display: block; font-size: 0.82em; color: #7a4468; }

.bubble::after {
  content: "";
  position: absolute;
  top: 100%;
  left: calc(var(--tail) - 8px);
  border: 8px solid transparent;
  border-top: 11px solid var(--mood);
}

@media (prefers-reduced-motion: no-preference) {
  .bubble { animation: speak 0.25s ease-out; }
}

@keyframes speak { from { opacity: 0; scale: 0.9; } }

@media (width < 44rem) {
  .bubbles { inset: -3.2rem 0.4rem auto; grid-template-rows: none; gap: 0.35rem; }
  .bubble { position: static; grid-area: auto; width: auto; padding-block: 0.2em; translate: none; font-size: 0.75rem; }
  .bubble::after { content: none; }
  b { display: inline; }
}
