@import "stet/look";

@palette { color: #8e3b76; gray: warm }

:root {
  --ink: #43302b;
  --faded-ink: #75605a;
  --paper: #fbf3e2;
  --page: #fffcf4;
  --rule: #e4d3b4;
  --turnip: #8e3b76;
  --leaf: #3d7334;
  --temper: #b5352a;
  --font-sans: "Iowan Old Style", "Palatino Linotype", Palatino, Georgia, "Liberation Serif", serif;
  --font-heading: var(--font-sans);
  --font-size: 17px;
  --radius: 12px;
}

body {
  background: var(--paper);
  color: var(--ink);
}

/* Every picture is drawn with the same pen. */
.drawing {
  stroke: var(--ink);
  stroke-width: 2.2;
  stroke-linecap: round;
  stroke-linejoin: round;
}
