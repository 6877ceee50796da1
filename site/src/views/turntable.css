.turntable {
  display: grid;
  grid-template: auto 1fr / 4.75rem minmax(0, 1fr);
  gap: 0.3rem 0.6rem;
  align-items: center;
  padding: 0.6rem 0.75rem;
  border-radius: 12px;
  background: var(--panel);
}

.empty-deck { grid-template-rows: 1fr; --record: var(--dim); outline: 1px dashed var(--edge); outline-offset: -1px; background: none; }

.label { display: grid; line-height: 1.25; }
.label small { font-size: 0.75rem; color: var(--dim); }
.label .eyebrow { font-size: 0.65rem; font-weight: 700; letter-spacing: 0.12em; text-transform: uppercase; color: var(--record); }
h2 { margin: 0; font: 600 1.05rem/1.2 var(--font-heading); }

.speed { grid-column: 1 / -1; align-self: end; display: flex; flex-wrap: wrap; gap: 0.15rem 0.3rem; align-items: center; }
.speed p { margin: 0; font-size: 0.75rem; color: var(--dim); }

/* The buttons wrap as one, and a speed of two digits is as wide as one of three, so nothing moves. */
.buttons { display: flex; gap: 0.3rem; margin-left: auto; }
.tempo { display: inline-block; width: 4.5ch; font-size: 1.35rem; line-height: 1; font-variant-numeric: tabular-nums; color: var(--record); }

.mat { fill: #1d1024; stroke: #55425f; stroke-width: 2; }
.disc-label { fill: var(--record); }
.tone-arm { fill: none; stroke: #d8cbd9; stroke-width: 3; stroke-linecap: round; transform-origin: 43px -43px; transition: rotate 0.4s; }
.turning .tone-arm { rotate: 14deg; }

@media (prefers-reduced-motion: no-preference) {
  .disc { animation: turn 1.8s linear infinite paused; }
  .turning .disc { animation-play-state: running; }
}

@keyframes turn { to { rotate: 1turn; } }

@media (width < 34rem) {
  .turntable { grid-template-columns: minmax(0, 1fr); padding-inline: 0.5rem; }
  .turntable > svg { display: none; }
  .speed p { font-size: 0; }
}

@media (64rem <= width < 76rem) {
  .turntable { grid-template-columns: 2.6rem minmax(0, 1fr); padding-inline: 0.5rem; }
  .speed p { font-size: 0; }
}
