.animal {
  --coat: #fbf6e9;
  --outline: #544a3c;
  stroke-linecap: round;
  stroke-linejoin: round;
}
.animal.horse { --coat: #8d8071 }
.animal.goat { --coat: #cfc4b0 }
.animal.ours { --coat: #f08a6c; --outline: #661c10 }
.animal.ours.horse { --coat: var(--ours) }
.animal.ours.goat { --coat: #dd5f3f }

.coat { fill: var(--coat); stroke: var(--outline); stroke-width: 0.8 }
.hair { fill: var(--outline) }
.limbs { fill: none; stroke: var(--outline); stroke-width: 1.3 }

.animal-icon { display: inline-block; flex: none; width: 1.75em; height: 1.5em; vertical-align: -0.3em }

.ger { --trim: var(--theirs); stroke-linejoin: round }
.ger.ours { --trim: var(--ours) }
.shadow { fill: #0002 }
.felt { fill: #fffdf6; stroke: #544a3c; stroke-width: 1 }
.band { fill: none; stroke: var(--trim); stroke-width: 2.5 }
.rope { fill: none; stroke: #544a3c; stroke-width: 0.8 }
.door { fill: var(--trim) }
.smoke { fill: none; stroke: #fff; stroke-width: 2.5; stroke-linecap: round; opacity: 0.7 }
