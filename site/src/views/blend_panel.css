.blend-panel {
  container-type: inline-size;
  display: grid;
  grid-template: auto minmax(2.5rem, 1fr) auto / minmax(0, 1fr) auto;
  gap: 0.4rem 0.5rem;
  align-items: center;
  padding: 0.6rem 0.75rem;
  border-radius: 12px;
  background: var(--panel);
}

.lengths { grid-column: 1 / -1; display: grid; grid-template-columns: repeat(4, 1fr); gap: 0.25rem; }
.lengths button { padding-inline: 0; font-size: 0.78rem; white-space: nowrap; }
.lengths [aria-pressed=true] { background: var(--gold); color: var(--ink); }

.chart { grid-column: 1 / -1; display: grid; grid-template-columns: auto minmax(0, 1fr); gap: 0.4rem; }
.scale { display: grid; align-content: space-between; font-size: 0.65rem; line-height: 1.3; color: var(--dim); text-align: right; }

svg { width: 100%; height: 3.2rem; border-radius: 6px; background: #3a1526; }
svg path { vector-effect: non-scaling-stroke; }
.in-step { fill: #17382f; }
.done { fill: #ffffff24; }
.phrase { stroke: #ffffff40; stroke-dasharray: 2 3; }
.beat { stroke: #7ff0b8; stroke-width: 4; stroke-linecap: round; }
.beat.clashing { stroke: #ff8a96; }

/* Its words change with the speeds, so its height is fixed, and they can't move a control. */
.advice { display: grid; align-content: center; height: 2.5em; margin: 0; font-size: 0.78rem; line-height: 1.25; color: var(--dim); }
.good { color: #7ff0b8; }
.bad { color: #ffa3ac; }
.go { min-width: 7.6rem; }
.go.busy { opacity: 1; background: var(--muted); color: var(--gold); }

@container (width < 20rem) {
  .advice { height: 3.75em; }
}
