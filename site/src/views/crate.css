.crate {
  grid-area: crate;
  display: grid;
  grid-template-columns: repeat(12, minmax(6.2rem, 1fr));
  overflow-x: auto;
  padding: 0.25rem;
  border-radius: 12px;
  border-bottom: 4px solid #5a3622;
  background: linear-gradient(#1f1116, #38211a);
}

.slot {
  --cover: clamp(3.5rem, 8.6vh, 4.6rem);
  display: grid;
  grid-template-columns: auto auto;
  justify-content: center;
  align-content: start;
  gap: 0.1rem 0;
  padding: 0.4rem 0 0.2rem;
  border-radius: 8px;
  color: var(--cream);
  font-size: 0.72rem;
  line-height: 1.25;
  text-align: center;
  outline-offset: -2px;
}

.slot:disabled { opacity: 0.8; }
.slot.out { opacity: 1; }
.slot[aria-pressed=true] { background: #ffffff1c; }
.slot strong, .slot small { grid-column: 1 / -1; white-space: nowrap; }
.slot strong { font-weight: 600; letter-spacing: -0.02em; }
.slot small { font-size: inherit; color: #d3b9a6; }

.cover {
  position: relative;
  width: var(--cover);
  margin-bottom: 0.15rem;
  justify-self: end;
  transition: translate 0.15s, rotate 0.15s;
}

.cover :global(svg) { display: block; width: 100%; height: auto; border-radius: 3px; box-shadow: 0 3px 6px #0008; }
.slot:enabled:hover .cover { translate: 0 -4px; rotate: -2deg; }

.sticker {
  position: absolute;
  inset: auto -4px 3px;
  rotate: -6deg;
  border-radius: 3px;
  background: var(--night);
  color: var(--record);
  font-weight: 700;
}

.faces { --portrait: calc(var(--cover) / 4); display: grid; align-content: start; margin-left: 0.25rem; }
.face { display: grid; width: var(--portrait); height: var(--portrait); }
.face :global(svg) { width: 100%; height: 100%; box-shadow: 0 0 0 1px var(--mood); }
.unknown { scale: 0.6; border: 1.5px solid #8a6a5c; border-radius: 50%; }

@media (width < 79rem) {
  .slot strong { white-space: normal; }
  .crate { grid-template-columns: repeat(12, minmax(0, 1fr)); }
  .slot { --cover: min(4.6vw, 4.6rem); font-size: 0.66rem; }
}

/* Where twelve won't fit across, the crate has more rows. */
@media (width < 64rem) {
  .crate { grid-template-columns: repeat(6, minmax(6.2rem, 1fr)); }
  .slot { --cover: 3.6rem; }
}

@media (width < 41rem) {
  .crate { grid-template-columns: repeat(4, minmax(0, 1fr)); }
  .slot { --cover: 3.1rem; }
}
