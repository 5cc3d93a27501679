.births, .returned { font: italic 1.05rem/1.3 var(--font-heading) }
details, summary { min-height: 0; margin: 0; padding: 0; border: 0 }
ul { margin-top: 6px; padding-left: 1.1em; font-size: 0.8125rem }
.sent-home { font-size: 0.8125rem; line-height: 1.35 }
