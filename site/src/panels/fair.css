.stalls { display: grid; grid-template-columns: auto 1fr auto 1fr auto; align-items: center; gap: 4px 6px }
.goods { display: flex; align-items: center; gap: 2px; font-weight: 700 }
.price, .pens { font-size: 0.75rem; line-height: 1.1; color: var(--muted-foreground) }
.price { text-align: right }
.pens { grid-column: span 3 }
.short { font-weight: 700; color: var(--ours) }
.limits { display: block }
