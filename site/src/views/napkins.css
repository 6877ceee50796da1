.requests { display: flex; flex-direction: column; min-height: 0; border-radius: 12px; background: var(--panel); }
h2 { margin: 0; padding: 0.55rem 0.75rem 0.1rem; font: 600 1rem var(--font-heading); }
h2 small { font: 600 0.75rem var(--font-sans); color: var(--gold); }
.none { margin: 0.75rem; font-size: 0.85rem; color: var(--dim); }

ul { display: grid; align-content: start; gap: 0.5rem; margin: 0; padding: 0.45rem 0.75rem 0.75rem; overflow: hidden auto; scrollbar-width: thin; list-style: none; }

.napkin {
  display: flex;
  gap: 0.5rem;
  align-items: center;
  justify-content: space-between;
  margin: 0;
  padding: 0.4rem 0.5rem 0.4rem 0.7rem;
  box-shadow: 0 2px 5px #0008;
  color: #22306e;
  font: italic 0.93rem/1.25 var(--font-hand);
}

q { quotes: none; }

/* These are a napkin with a wine stain, a page of a notepad and a place card. */
.paper-0 { rotate: -1.2deg; background: radial-gradient(circle at 72% 110%, #0000 27px, #a3244f33 28px 31px, #0000 32px), #fbf6ee; }
.paper-1 { rotate: 0.9deg; background: repeating-linear-gradient(#0000 0 17px, #4673c926 17px 18px), #fdf0bd; color: #2a1622; }
.paper-2 { rotate: -0.4deg; background: #f8e0e6; outline: 1px solid #c9956b; outline-offset: -4px; color: #17503f; }
.plea { color: #a3121f; }

.signature { --portrait: 1.7rem; --mood: #d9c7dc; display: grid; flex: none; justify-items: center; min-width: 3rem; font-size: 0.78rem; }

@media (prefers-reduced-motion: no-preference) {
  .napkin { animation: arrive 0.5s ease-out; }
}

@keyframes arrive { from { opacity: 0; translate: 60% 0; rotate: 8deg; } }

/* The pile has a fixed height, so that a new request never moves the controls below it. */
@media (width < 64rem) {
  .requests { grid-area: requests; height: 7.6rem; }
  ul { grid-auto-flow: column; grid-auto-columns: 17.5rem; overflow: auto hidden; }
}
