.stars { stroke: #fff; stroke-width: 2.2; stroke-linecap: round; }

.bulbs { fill: none; stroke: #ffe2a0; stroke-width: 6; stroke-linecap: round; stroke-dasharray: 0 25.02; }
.halo { stroke: #ffc86b26; stroke-width: 17; }

.sign { font: italic 22px var(--font-heading); text-anchor: middle; fill: #ffc9df; }

.glint { fill: #fff; }

.tile {
  stroke: #1d1024;
  stroke-width: 2;
  fill-opacity: 0.2;
  transition: fill 1.5s, fill-opacity var(--beat);
}

@media (prefers-reduced-motion: no-preference) {
  .tile.lit { fill-opacity: 0.38; }
  .glint { animation: glint 2s ease-in-out infinite alternate; }
}

@keyframes glint { to { opacity: 0.1; } }
