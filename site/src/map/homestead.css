.homestead { pointer-events: none; transition: transform 1.1s ease-in-out }
text { font-weight: 700; text-anchor: middle }
.name { font-size: 14px; fill: var(--theirs) }
.name.ours { fill: var(--ours-dark) }

.door { fill: transparent; pointer-events: all; cursor: pointer; outline: none; scroll-margin: 8px }
.door:hover, .door:focus-visible { fill: #fff9; stroke: var(--theirs); stroke-width: 2 }

.tag rect { fill: var(--ours); stroke: #fff; stroke-width: 1.5 }
.tag text { font-size: 16px; fill: #fff }

.thread { fill: none; stroke: var(--ours); stroke-dasharray: 1 9; stroke-linecap: round; opacity: 0.8; pointer-events: none; transition: d 1.1s ease-in-out }
