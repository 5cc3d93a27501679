.neighbors { --meter: var(--theirs); grid-template-columns: repeat(3, 1fr) }
.tile { padding-inline: 7px }
small { font-size: 0.72rem }
.name { display: flex; align-items: center; justify-content: space-between }
.placed { position: relative; padding: 0 7px; font-size: 0.75rem; font-weight: 700; color: #fff; background: var(--ours); border-radius: 1em }
