/* These are picture_width and picture_height in room.stet. */
:root { --picture-width: 960; --picture-height: 460; }

.hall {
  grid-area: hall;
  display: grid;
  grid-template: minmax(0, 1fr) auto auto / minmax(0, 1fr);
  overflow: hidden;
  border-radius: 12px;
}

.indoors { container-type: size; display: grid; place-items: center; }
.stage { position: relative; width: min(100cqw, (100cqh - var(--headroom, 0rem)) * var(--picture-width) / var(--picture-height)); }
svg { display: block; width: 100%; overflow: visible; }
text { text-anchor: middle; }

.paused { position: absolute; top: 45%; left: 50%; width: max-content; max-width: 90%; margin: 0; padding: 0.15rem 0.9rem; translate: -50% 0; border-radius: 1rem; background: #170c1de6; color: var(--gold); font-size: 0.82rem; pointer-events: none; }

.chair { fill: #7d2f5a; stroke: #a67c45; stroke-width: 2.5; }
.tablecloth { fill: #cdb9d2; }
.table-top { stroke: #f3e8f2; stroke-width: 5; }
.place-card { font-size: 12.5px; font-weight: 600; fill: var(--ink); }
.name-tag { font-size: 13px; font-weight: 600; fill: var(--cream); stroke: #1d1024; stroke-width: 3; paint-order: stroke; }
.expected, .gone { visibility: hidden; opacity: 0; }
.spotlight { opacity: 0.7; }
.humming { font-size: 22px; }

/* It covers a guest and their place card, and just meets their neighbors'. */
.over-guest { position: absolute; width: calc(100% * 56 / var(--picture-width)); height: calc(100% * 80 / var(--picture-height)); translate: -50% -90%; }
.over-guest > :global(button) { display: block; width: 100%; min-width: 0; height: 100%; min-height: 0; border-radius: 20%; }
.over-guest > :global([aria-disabled=false]:hover) { box-shadow: 0 0 0 2px var(--gold); }
.over-guest > :global(.called) { box-shadow: 0 0 0 2px #ff9cc4; }

.phrase-ring circle { fill: #1d1024; stroke: #6b5476; stroke-width: 4; }
.phrase-ring .gathered { fill: none; stroke: var(--gold); rotate: -90deg; transition: stroke-dasharray var(--beat) linear; }
.phrase-ring path { stroke: var(--cream); stroke-width: 3; stroke-linecap: round; }

@media (prefers-reduced-motion: no-preference) {
  .guest { transition: translate 1.1s ease-in-out, opacity 0.3s; }
  .over-guest { transition: left 1.1s ease-in-out, top 1.1s ease-in-out; }
  .gone { transition: translate 2s ease-in, opacity 0.3s 1.7s, visibility 2s; }
  .expected { transition: none; }

  /* `--swing` flips on every beat, and each mood makes its own dance of that. */
  svg { --swing: 1; }
  svg.odd { --swing: -1; }
  .mirrored .body { scale: -1 1; }
  .listening { --lean: calc(var(--swing) * 3deg); }
  .dancing.giddy { --lean: calc(var(--swing) * 9deg); --arm: calc(var(--swing) * 45deg - 85deg); --other-arm: calc(var(--swing) * -45deg - 85deg); --hop: -9px; }
  .dancing.tender { --lean: calc(var(--swing) * 8deg); --arm: calc(var(--swing) * 14deg - 50deg); --other-arm: calc(var(--swing) * -14deg - 50deg); --hop: -2px; }
  .dancing.wistful { --lean: calc(var(--swing) * 6deg); --arm: calc(var(--swing) * 16deg - 10deg); --other-arm: calc(var(--swing) * -16deg - 10deg); --hop: -1px; }
  .dancing.sore { --lean: calc(var(--swing) * 3deg); --arm: calc(var(--swing) * 20deg - 25deg); --other-arm: var(--arm); --hop: -5px; }

  /* An animation starts over when its name changes, so two names keep the hop on the beat. */
  .dancing .body { animation: hop var(--beat) ease-out; }
  .odd .dancing .body { animation-name: hop-again; }
}

@keyframes hop { 45% { translate: 0 var(--hop); } }
@keyframes hop-again { 45% { translate: 0 var(--hop); } }

/* On a narrow screen the wall is taller, to make room for what's being said. */
@media (width < 64rem) {
  :root { --hall-height: calc((100vw - 1rem) * var(--picture-height) / var(--picture-width) + var(--headroom, 0rem) + var(--microphone-height) + var(--curb-height, 0rem)); }
  .hall { height: var(--hall-height); }
  .indoors { place-items: end center; }
}

@media (width < 44rem) {
  :root { --headroom: 3.5rem; }
  .place-card { font-size: 15px; }
  .name-tag { font-size: 19px; }
  .name-tag tspan { display: none; }

  /* It stays over the floor, so that the seated guests can be seen and called. */
  .paused { max-width: 60%; font-size: 0.75rem; line-height: 1.25; text-align: center; }
}

/* The browser scrolls whatever takes the focus into the room that's left below the pinned hall. */
@media (width < 44rem) and (height > 40rem) {
  .hall { position: sticky; top: 0; z-index: 1; }

  :root {
    --room-below-hall: calc(100dvh - var(--hall-height) - 1rem);
    scroll-padding-block: calc(var(--hall-height) + 0.5rem) 0.5rem;
  }
}
