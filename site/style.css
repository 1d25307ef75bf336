@import "stet/look";

@palette { color: #a3243b; gray: warm }

:root {
  --font-heading: "Iowan Old Style", "Palatino Linotype", Palatino, Georgia, "Liberation Serif", serif;
  --ink: #2d1b2e;
  --faded-ink: #6f5a55;
  --paper: #fbf3df;
  --paper-edge: #e2d2ae;
  --gold: #f0c05a;
  --velvet: #a3243b;
  --wood: #4e2c22;
  --good: #23682f;
}

html { background: radial-gradient(ellipse at 35% 25%, #46213f, #1c1022 75%) fixed #1c1022 }
body { background: none }

/* Whatever belongs to a puppet is the color of its felt. */
.of-mouse { --felt: #f5a3c0 }
.of-fox { --felt: #f7a04b }
.of-king { --felt: #b59af2 }
.of-owl { --felt: #68c2ee }
.of-frog { --felt: #93d466 }
