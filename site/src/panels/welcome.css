.lead { font: 1.15rem/1.4 var(--font-heading) }
.steps { display: grid; gap: 12px; margin: 0; padding-left: 1.3em }
.steps li { margin: 0 }
.steps li::marker { font: 700 1.1rem var(--font-heading); color: var(--ours) }
label { margin-top: 6px }
input { max-width: 9rem }
