.legs, .shoes, .arm path, .line, .blush { fill: none; stroke-linecap: round; stroke-linejoin: round; }
.legs { stroke-width: 6.5; }
.shoes { stroke: #1a0f18; stroke-width: 4; }
.arm path { stroke-width: 5; }
.line { stroke: #2a1622; stroke-width: 1.6; }
.thin { stroke-width: 1; }
.grin { fill: #fff; stroke-width: 1; }
.blush { stroke: #f0627d99; stroke-width: 4.5; }

.portrait {
  flex: none;
  width: var(--portrait, 2rem);
  height: var(--portrait, 2rem);
  border-radius: 50%;
  background: var(--mood, #6b5476);
}

/* Whoever draws a figure poses it with these variables. Changing a pose on each beat is the dance. */
.torso, .arm { transition: rotate calc(var(--beat, 0.5s) * 0.8) ease-in-out; }
.torso { transform-origin: 0 -20px; rotate: var(--lean, 0deg); }
.arm { rotate: var(--arm, 0deg); }
.arm.other { rotate: var(--other-arm, 0deg); }
