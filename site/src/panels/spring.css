.crowded { display: grid; justify-items: start; gap: 6px }
.crowded button { color: #fff; background: var(--ours) }
