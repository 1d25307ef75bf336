@import "stet/look";
@import "./screens.css";

@palette { color: #a3243b; gray: warm }

:root {
  --font-heading: "Iowan Old Style", "Palatino Linotype", Palatino, Georgia, "Liberation Serif", serif;
  --ink: #2d1b2e;
  --faded-ink: #6f5a55;
  --paper: #fbf3df;
  --paper-edge: #e2d2ae;
  --gold: #f0c05a;
  --velvet: #a3243b;
  --wood: #4e2c22;
  --good: #23682f;
}

html { background: radial-gradient(ellipse at 35% 25%, #46213f, #1c1022 75%) fixed #1c1022 }
body { background: none }
h2, h3 { font-family: var(--font-heading); overflow-wrap: anywhere }

/* Red is for mistakes, so the focus is marked in ink. */
:focus-visible { outline-color: var(--ink) }

/* A whole part of the book is marked in the margin. It can get the focus from a click, or from a
   button that has gone, and the next tap on the keyboard would then draw a box round it. */
.leaf, .rivals { position: relative }
.leaf:focus-visible, .rivals > :focus-visible { outline: none }
.leaf:focus-visible::before, .rivals:has(:focus-visible)::before { content: ""; position: absolute; inset: 0.7rem auto 0 -0.5rem; border-left: 3px solid var(--faded-ink) }

/* Whatever belongs to a puppet is the color of its felt. */
.of-mouse { --felt: #f5a3c0 }
.of-fox { --felt: #f7a04b }
.of-king { --felt: #b59af2 }
.of-owl { --felt: #68c2ee }
.of-frog { --felt: #93d466 }

.tile {
  display: inline-grid;
  place-content: center;
  width: var(--tile-size, 2.35rem);
  height: var(--tile-size, 2.35rem);
  min-height: 0;
  border-radius: 7px;
  background: color-mix(in srgb, var(--felt) 35%, white);
  box-shadow: inset 0 -3px var(--felt);
  color: var(--ink);
  font: 700 calc(var(--tile-size, 2.35rem) * 0.58) / 1 var(--font-heading);
}
.tile[aria-pressed="true"] { rotate: -7deg; scale: 1.12; background: var(--ink); box-shadow: 0 0 0 3px var(--gold); color: white }

.tally { display: flex; justify-content: space-between; gap: 1rem; margin: 0 0 0.4rem; color: var(--faded-ink) }
.tally b { color: var(--ink) }
@variant small-tally {
  .tally { gap: 0.4rem; margin-bottom: 0.2rem; font-size: 0.75rem }
}

.buttons { display: flex; flex-wrap: wrap; justify-content: center; gap: 0.4rem; margin-top: 0.9rem }
.buttons > button:not(.ghost, .primary) { background: var(--paper-edge) }
@variant small-controls {
  .buttons { gap: 0.25rem }
  .buttons > button { padding-inline: 0.45rem; font-size: 0.875rem }
}

.aside { margin: 1.2rem 1rem 0; color: var(--faded-ink); font: italic 1.1rem/1.35 var(--font-heading); text-align: center }

dialog { background: var(--paper); color: var(--ink); border: 4px solid var(--gold) }
dialog h2 { margin-bottom: 0.6rem; font-size: 1.8rem; text-align: center }
