.album { max-width: 72rem; margin: 0 auto; padding: 2rem 1rem 3rem; text-align: center; }
.evening { margin: 0; font: italic 1.15rem var(--font-heading); color: var(--dim); }
.score { margin: 0; font-size: 0.85rem; font-weight: 600; letter-spacing: 0.08em; text-transform: uppercase; color: var(--gold); }
h1 { margin: 0.2rem 0; outline: none; font: italic clamp(2rem, 6vw, 3.2rem)/1.15 var(--font-heading); color: #ffc9df; }
h2 { margin: 2.5rem 0 0; font: italic 1.6rem var(--font-heading); color: var(--dim); }
.thanks { margin: 0; font: italic 1.15rem/1.4 var(--font-hand); }
.thanks span { white-space: nowrap; color: var(--dim); }

.couples, .singles { display: flex; flex-wrap: wrap; justify-content: center; gap: 1.5rem; margin-top: 1.75rem; }
.singles { gap: 1rem; margin-top: 1rem; }

figure { margin: 0; padding: 0.65rem; border-radius: 2px; background: var(--cream); box-shadow: 0 8px 22px #000a; rotate: -1.5deg; }
figure:nth-child(2n) { rotate: 1.2deg; }
figure:nth-child(3n) { rotate: -0.4deg; }
svg { display: block; width: 100%; height: auto; }
figcaption { margin: 0; color: var(--ink); }
h3 { margin: 0; font: 600 1.15rem var(--font-heading); }
figcaption p { margin: 0.15rem 0 0; font: italic 0.98rem/1.25 var(--font-hand); color: #22306e; }
figcaption small { display: block; margin-top: 0.4rem; font-size: 0.7rem; line-height: 1.3; color: #6f566c; }

.couple { width: 15.5rem; }
.couple h3 { margin-top: 0.5rem; }
.leaning { --lean: 5deg; --arm: -12deg; }
.single { display: grid; grid-template-columns: 4rem 1fr; gap: 0.7rem; align-items: center; width: 16rem; padding: 0.5rem; text-align: left; }
.single p { font-size: 0.9rem; }

.stars { stroke: #fff; stroke-width: 1.5; stroke-linecap: round; }
.wheels { stroke: #120c1c; stroke-width: 19; stroke-linecap: round; }

footer .row { justify-content: center; }
footer { display: grid; justify-items: center; gap: 0.5rem; margin-top: 2.5rem; color: var(--dim); }

@media (prefers-reduced-motion: no-preference) {
  svg { animation: develop 2.5s ease-out; }
}

@keyframes develop { from { filter: sepia(1) brightness(3) blur(3px); opacity: 0.2; } }
