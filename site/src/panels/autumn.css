dt, dd { margin: 0; font-size: inherit; font-weight: inherit; color: inherit }

.readiness { display: grid; grid-template-columns: 3fr 2fr; gap: 6px 16px; font-size: 0.8125rem }
.readiness > div { display: grid; grid-template-columns: 1fr auto; gap: 0 }
.readiness dd { font-weight: 700 }
.readiness .bar { grid-column: 1 / -1 }

.stake { margin-bottom: -4px }
.losses { display: grid; grid-template-columns: repeat(4, 1fr); gap: 4px }
.losses > div { display: block; padding: 3px 0; font-size: 0.75rem; line-height: 1.2; text-align: center; border-radius: 8px }
.losses dd { font: 700 1.2rem/1.1 var(--font-heading) }
