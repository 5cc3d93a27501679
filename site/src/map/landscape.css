path, rect { transition: fill 1.2s, stroke 1.2s }

.ground { fill: var(--ground) }
.sky { fill: var(--sky) }
.rock { fill: var(--rock) }
.far { --rock: var(--far-rock) }
.far .shade { opacity: 0.5 }
.snow { fill: #fff }
.shade { fill: #1d2a4426 }
.lake { fill: var(--water) }
.river { fill: none; stroke: var(--water); stroke-width: 7; stroke-linecap: round }
.stream { stroke-width: 4 }
.larch { fill: var(--trees) }
.mesa { fill: var(--sandstone) }
.dune { fill: var(--sand) }
.tuft { fill: none; stroke: var(--trees); stroke-width: 1.3; stroke-linecap: round; opacity: 0.5 }
