@import "stet/look";

@palette { color: #e0538a }

:root {
  color-scheme: dark;
  --font-heading: "Iowan Old Style", "Palatino Linotype", Palatino, Georgia, "Liberation Serif", serif;
  --font-hand: "Segoe Print", "Bradley Hand", "Chalkboard SE", "Comic Sans MS", "Comic Neue", var(--font-heading);
  --night: #170c1d;
  --panel: #24142c;
  --edge: #422a4e;
  --cream: #fdf3e3;
  --dim: #bfa9c8;
  --gold: #ffcf7a;
  --ink: #2a1622;
}

body { background: var(--night); color: var(--cream); }

/* The look's grays would be cold against the plum of the hall. */
:root {
  --foreground: #fdf3e3;
  --muted-foreground: #cdb9d2;
  --background: #170c1d;
  --sidebar: #170c1d;
  --selected: #4b2f5a;
  --card: #24142c;
  --popover: #24142c;
  --secondary: #3c2548;
  --muted: #301b3a;
  --accent: #4b2f5a;
  --border: var(--edge);
}
