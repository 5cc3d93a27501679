.steppe {
  --ground: #c3c88c;
  --sky: #bcdcec;
  --rock: #8f9a8c;
  --water: #7db4cf;
  --trees: #4f7a4a;
  --sandstone: #c9805a;
  --sand: #e3d39b;
  --pasture: #b3d183;
  display: block;
  width: 100%;
  user-select: none;
}
.steppe.autumn {
  --ground: #d3b878;
  --sky: #ecd9b8;
  --rock: #a08f7c;
  --water: #86abbd;
  --trees: #c07f24;
  --sand: #ead6a4;
  --pasture: #e6cf8b;
}
.steppe.winter {
  --ground: #d9dfe3;
  --sky: #a9b8cb;
  --rock: #aebaca;
  --water: #b4d2e4;
  --trees: #76858c;
  --sandstone: #c2a9a2;
  --sand: #eef1f3;
}

text { text-anchor: middle; fill: var(--ink); pointer-events: none }

.pasture { fill: var(--pasture); stroke: #fff8; stroke-width: 2; transition: fill 1.2s, stroke 0.2s }
.valley-name { font: 700 21px var(--font-heading) }
.household-name { font-size: 14px; font-weight: 700; fill: var(--theirs) }
.ours .household-name { fill: var(--ours-dark) }

.homestead, .figure { transition: transform 1.1s ease-in-out }
.figure { pointer-events: none; animation: arrive 0.8s }
.figure.lost { opacity: 0.2; filter: grayscale(1); transition: transform 1.1s ease-in-out, opacity 1.5s 1s, filter 1.5s 1s }

@keyframes arrive { from { opacity: 0 } }
