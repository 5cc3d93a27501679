.steppe {
  --ground: #c3c88c;
  --sky: #bcdcec;
  --rock: #8f9a8c;
  --far-rock: #a5bcc4;
  --water: #7db4cf;
  --trees: #4f7a4a;
  --sandstone: #c9805a;
  --sand: #e3d39b;
  --pasture: #b3d183;
  display: block;
  width: 100%;
  user-select: none;
}
.steppe.autumn {
  --ground: #d3b878;
  --sky: #ecd9b8;
  --rock: #a08f7c;
  --far-rock: #cbb9a4;
  --water: #86abbd;
  --trees: #c07f24;
  --sand: #ead6a4;
  --pasture: #e6cf8b;
}
.steppe.winter {
  --ground: #d9dfe3;
  --sky: #a9b8cb;
  --rock: #aebaca;
  --far-rock: #d3dbe6;
  --water: #b4d2e4;
  --trees: #76858c;
  --sandstone: #c2a9a2;
  --sand: #eef1f3;
}

text { text-anchor: middle; fill: var(--ink); pointer-events: none }

.pasture { fill: var(--pasture); stroke: #fff8; stroke-width: 2; transition: fill 1.2s, stroke 0.2s }
.spring .valley.rainy { --pasture: #97c96f }
.spring .valley.dry { --pasture: #dcd595 }
.valley.mild { --pasture: #ebe8d2 }
.valley.hard { --pasture: #eef1f3 }
.valley.white { --pasture: #fff }
.valley.iron { --pasture: #a5d0f0 }
.valley.iron .pasture { stroke: #3f7fb8; stroke-width: 3 }

.target { fill: transparent; stroke: #fffdf6; stroke-width: 3; stroke-dasharray: 9 7; cursor: pointer; outline: none; scroll-margin: 32px }
.target:hover { stroke: var(--ours) }
.target[aria-pressed="true"] { stroke: var(--ours); stroke-width: 4; stroke-dasharray: none }

/* The focus has a ring of its own, outside the edge that shows the choice, so neither hides the other. */
.focus-ring { display: none; fill: none; stroke: var(--ink); stroke-width: 3.5; scale: 1.06 1.075; pointer-events: none }
.target:focus-visible + .focus-ring { display: inline }

/* A rim in the color of the ground keeps the threads from running through the words. */
.valley-name, .outlook { stroke: var(--pasture); stroke-width: 5; stroke-linejoin: round; paint-order: stroke; transition: stroke 1.2s }
.outlook { font-size: 15px }
.outlook.good { fill: #2c5a24 }
.outlook.uneasy { fill: #74430a; font-weight: 700 }
.outlook.ominous { fill: #fff; font-weight: 700; stroke: #2b2f55; stroke-width: 8 }
.white .outlook, .iron .outlook { font-size: 17px; font-weight: 700; fill: #16386b }
.pens path { stroke: var(--ours-dark); stroke-width: 2; stroke-linecap: round; pointer-events: none }
.pens text { font-size: 13px; fill: var(--ours-dark) }
.valley-name { font: 700 21px var(--font-heading) }

.figure { pointer-events: none; transition: transform 1.1s ease-in-out; animation: arrive 0.8s }
.figure.lost { opacity: 0.2; filter: grayscale(1); transition: transform 1.1s ease-in-out, opacity 1.5s 1s, filter 1.5s 1s }

@keyframes arrive { from { opacity: 0 } }

/* On a phone the names grow, and a strip of bare ground keeps the zoom buttons off the valleys. */
@media (max-width: 600px) {
  .steppe { padding-bottom: 30px; background: var(--ground); transition: background 1.2s }
  .valley-name { font-size: 28px }
  .outlook, .white .outlook, .iron .outlook { font-size: 20px; translate: 0 3px }
}
