.guide { width: min(42rem, 100vw - 16px); max-width: none; color: var(--ink); background: var(--paper) }
article { display: grid; gap: 8px }
h2 { font-size: 1.6rem; outline: none }
h3 { margin-top: 4px; color: var(--ours-dark) }
li { margin: 0 }
.animals { padding: 0; list-style: none }
.animals li { display: flex; align-items: center; gap: 8px; padding: 2px 0 }
button { justify-self: end }
