.reckoning { padding: 10px 14px; background: var(--felt); border-radius: var(--radius) }
.reckoning strong { font: 700 1.4rem var(--font-heading) }

.tolls { display: grid; gap: 10px; margin: 0; padding: 0; list-style: none }
.tolls li { display: grid; grid-template-columns: 1fr auto; gap: 3px 8px; margin: 0 }
.tolls small, .survivors { grid-column: 1 / -1 }
.survivors { height: 7px; overflow: hidden; background: var(--line); border-radius: 4px }
.survivors span { display: block; height: 100%; background: var(--ours); animation: dwindle 1.5s 0.8s backwards }
.neighbors-own .survivors span { background: var(--theirs) }

@keyframes dwindle { from { width: 100% } }
