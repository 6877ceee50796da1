.night {
  display: grid;
  grid-template:
    "top top" auto
    "hall side" minmax(17rem, 1fr)
    "booth side" auto
    "crate crate" auto / minmax(0, 1fr) clamp(20.5rem, 26vw, 25rem);
  gap: 0.5rem;
  height: 100dvh;
  min-height: 41rem;
  max-width: 110rem;
  margin: 0 auto;
  padding: 0.5rem 0.75rem;
}

/* With both the curb and the microphone under it, the picture would get too small for the speech. */
.night:has(:global(.curb)) { min-height: calc(41rem + var(--microphone-height)); }

aside { grid-area: side; display: grid; grid-template-rows: minmax(0, 2fr) minmax(0, 3fr); gap: 0.5rem; contain: size; }

@media (width < 64rem) {
  .night {
    grid-template: "top" "hall" "requests" "crate" "booth" "notes" / minmax(0, 1fr);
    height: auto;
    padding-inline: 0.5rem;
  }

  aside { display: contents; }
}
