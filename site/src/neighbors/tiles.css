.neighbors { --meter: var(--theirs) }
.name { display: flex; align-items: center; justify-content: space-between }
.placed { padding: 0 7px; font-size: 0.75rem; font-weight: 700; color: #fff; background: var(--ours); border-radius: 1em }
