.reputation { line-height: 1.3 }
.reputation span { display: block }
.reputation strong, .falling strong { color: var(--ours) }
