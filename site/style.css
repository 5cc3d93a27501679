@import "stet/look";

@palette { color: #b5371f; gray: warm }

/* Whatever belongs to the family is red, and whatever belongs to its neighbors is blue. */
:root {
  --ours: #b5371f;
  --ours-dark: #7f2211;
  --theirs: #27507f;
  --ink: #33291d;
  --felt: #f3ead7;
  --paper: #fffbf2;
  --line: #e0d3b8;
  --radius: 10px;
  --font-heading: "Iowan Old Style", "Palatino Linotype", Palatino, Georgia, "Liberation Serif", serif;
}

html, body, .page { background: var(--felt); color: var(--ink) }
h1, h2, h3, p, ul, ol, dl { margin: 0 }
h2, h3 { font-family: var(--font-heading); letter-spacing: 0 }

@media (prefers-reduced-motion: reduce) {
  * { animation: none !important; transition: none !important }
}

section { display: grid; gap: 6px }
h3 { font-size: 1.15rem }
.heading { display: flex; align-items: center; justify-content: space-between; min-height: 28px }
.story { font: italic 1.1rem/1.4 var(--font-heading) }
.hint { font-size: 0.8125rem; line-height: 1.35; color: var(--muted-foreground) }
.note { padding: 8px 12px; font-size: 0.875rem; line-height: 1.4; background: #fbecc8; border-radius: var(--radius) }

/* A tile is a button with a name and a line or two beneath it. */
.tiles { display: grid; grid-template-columns: 1fr 1fr; gap: 6px }
.tile {
  display: grid;
  align-content: start;
  justify-content: stretch;
  gap: 1px;
  height: auto;
  padding: 6px 10px;
  font-weight: 400;
  line-height: 1.3;
  text-align: left;
  white-space: normal;
  background: #fff;
  border: 1px solid var(--line);
}
.tile:hover { border-color: var(--ours) }
.tile[aria-pressed="true"] { color: inherit; background: #fdeee6; border-color: var(--ours); box-shadow: 0 0 0 1px var(--ours) }

meter { display: block; width: 100%; height: 6px; margin-top: 3px; background: none }
meter::-webkit-meter-bar { height: 6px; background: var(--line); border: 0 }
meter::-webkit-meter-optimum-value { background: var(--meter, #6f9a46) }
meter::-moz-meter-bar { background: var(--meter, #6f9a46) }

.sign.good { color: #35682b }
.sign.uneasy { color: #8a5208; font-weight: 600 }
.sign.ominous { padding: 0 5px; color: #fff; font-weight: 600; background: #2b2f55; border-radius: 4px }

.weather { padding: 1px 8px; font-size: 0.8125rem; white-space: nowrap; border-radius: 1em }
.weather.mild { background: #ebe8d2 }
.weather.hard { background: #dbe2e8 }
.weather.white { background: #a9cdea }
.weather.iron { color: #fff; background: #1f4479 }

/* The map's box cuts off the outline of the frame inside it, so it shows that focus itself. */
#map:has(.zoomable-frame:focus-visible) { outline: 3px solid var(--ink); outline-offset: 1px }
