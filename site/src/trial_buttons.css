.trial-buttons { display: flex; gap: 0.4rem }
.trial-buttons:has(.ending) { grid-column: 1 / -1 }
button { flex: auto; white-space: nowrap }
.ending { border-color: transparent; background: var(--trial); color: var(--ink); font-weight: 700 }
.ending:enabled:hover { filter: brightness(1.12) }
