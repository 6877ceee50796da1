@import "stet/look";

@palette { color: #e0538a }

:root {
  color-scheme: dark;
  --font-heading: "Iowan Old Style", "Palatino Linotype", Palatino, Georgia, "Liberation Serif", serif;
  --font-hand: "Segoe Print", "Bradley Hand", "Chalkboard SE", "Comic Sans MS", "Comic Neue", var(--font-heading);
  --night: #170c1d;
  --panel: #24142c;
  --edge: #422a4e;
  --cream: #fdf3e3;
  --dim: #bfa9c8;
  --gold: #ffcf7a;
  --ink: #2a1622;
}

body { background: var(--night); color: var(--cream); }

/* The look's grays would be cold against the plum of the hall. The page is always dark. */
:root {
  --background: light-dark(#fff, #170c1d);
  --card: light-dark(#fff, #24142c);
  --popover: light-dark(#fff, #24142c);
  --secondary: light-dark(#fff, #3c2548);
  --muted: light-dark(#fff, #301b3a);
  --accent: light-dark(#fff, #3c2548);
  --border: var(--edge);
}
