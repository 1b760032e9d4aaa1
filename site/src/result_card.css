.result-card { grid-area: moves; border-color: var(--gold) }

@media (width < 40rem) {
  .result-card { grid-area: card; gap: 0.6rem; padding: 0.9rem }
}
