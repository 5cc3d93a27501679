.visit { width: min(34rem, 100vw - 16px); max-width: none; color: var(--ink); background: var(--paper) }
.visit-body { display: grid; gap: 12px }
header { display: flex; align-items: center; justify-content: space-between }
h2 { font-size: 1.6rem; color: var(--theirs) }
.about { margin-top: -12px; font: italic 1.05rem var(--font-heading) }

.facts { display: flex; flex-wrap: wrap; justify-content: space-between; gap: 6px 14px; padding: 8px 12px; background: var(--felt); border-radius: var(--radius) }
.facts > div { display: block }
dt { font-size: 0.75rem; font-weight: 400; color: var(--muted-foreground) }
dd { margin: 0; font-weight: 700 }

.dealings { max-height: 16rem; padding: 0; overflow-y: auto; list-style: none }
.dealings li { display: grid; grid-template-columns: 3.6rem 1fr auto; align-items: baseline; gap: 8px; margin: 0; padding: 5px 4px; border-top: 1px solid var(--line) }
