.result-card { grid-area: moves; border-color: var(--gold) }
