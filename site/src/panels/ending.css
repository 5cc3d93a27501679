dt, dd { margin: 0; font-size: inherit; font-weight: 400; color: inherit }

.rivals { display: grid; grid-template-columns: 1fr 1fr; gap: 8px; text-align: center }
.rivals > div { display: block; padding: 10px; background: var(--felt); border-radius: var(--radius) }
.rivals dd { font: 700 2.6rem/1.1 var(--font-heading) }
.ours { color: var(--ours) }

.sums { display: block }
.sums > div { display: flex; justify-content: space-between; gap: 16px; padding: 6px 0; border-bottom: 1px solid var(--line) }
.sums dd { font-weight: 700; text-align: right }
