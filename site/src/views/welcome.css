.welcome { width: min(35rem, 100vw - 1.5rem); max-width: none; padding: 1.4rem 1.6rem 1rem; text-align: center; }
.welcome::backdrop { background: #0d061199; backdrop-filter: none; }
.welcome > * { margin: 0.8rem 0 0; }
.welcome h2 { margin: 0; font: italic clamp(1.6rem, 6vw, 2.3rem)/1.1 var(--font-heading); color: #ffc9df; }

.letter { padding: 0.8rem 1rem; rotate: -0.8deg; background: var(--cream); box-shadow: 0 4px 12px #0008; color: #22306e; font: italic 1.05rem/1.35 var(--font-hand); text-align: left; }
.letter span { display: block; text-align: right; }

ol { padding-left: 1.3rem; font-size: 0.92rem; line-height: 1.4; text-align: left; }
b { color: var(--gold); }

.moods { --portrait: 2.1rem; display: flex; flex-wrap: wrap; justify-content: center; gap: 0.4rem 1rem; }
.moods span { display: flex; align-items: center; gap: 0.35rem; font-size: 0.85rem; color: var(--mood); }
.welcome .hint { margin-top: 0.5rem; font-size: 0.82rem; line-height: 1.35; color: var(--dim); }
.choice { display: flex; flex-wrap: wrap; gap: 0.5rem; }
.choice select { width: auto; height: auto; }
.choice button { flex: 1; }
.choice .primary { min-height: 2.6rem; font-size: 1rem; }
.choice button + .primary { flex-basis: 100%; }
details { font-size: 0.85rem; text-align: left; }
