@import "stet/look";

@palette { color: #b5371f; gray: warm }

/* Whatever belongs to the family is red, and whatever belongs to its neighbors is blue. */
:root {
  --ours: #b5371f;
  --ours-dark: #7f2211;
  --theirs: #27507f;
  --ink: #33291d;
  --felt: #f3ead7;
  --paper: #fffbf2;
  --line: #e0d3b8;
  --radius: 10px;
  --font-heading: "Iowan Old Style", "Palatino Linotype", Palatino, Georgia, "Liberation Serif", serif;
}

body { background: var(--felt); color: var(--ink) }

@media (prefers-reduced-motion: reduce) {
  * { animation: none !important; transition: none !important }
}
