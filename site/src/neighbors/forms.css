form { display: grid; gap: 12px }

.sliders { display: grid; grid-template-columns: auto 2.2em 1fr 2.2em; align-items: center; gap: 6px 8px; font-size: 1.05rem }
.from { grid-column: 1 / 3; white-space: nowrap }
.to { grid-column: 3 / 5; text-align: right }
.going { text-align: right; color: var(--ours) }
.room { flex: 1; line-height: 1.2 }
.over, footer p { font-weight: 700; color: var(--ours) }

.terms { display: grid; gap: 4px }
.segmented { display: flex; width: 100% }
.segmented button { flex: 1 }
.outcome { min-height: 2.7em }

footer { display: flex; flex-wrap: nowrap; align-items: center; justify-content: space-between; margin: 0 }
footer button { flex: none }
