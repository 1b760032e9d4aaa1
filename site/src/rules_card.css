.rules-card { grid-area: rules; align-self: start }

.legend { display: grid; gap: 0.5rem; margin: 0; padding: 0; list-style: none }
.legend li { display: flex; align-items: center; gap: 0.6rem; margin: 0 }
.legend svg { flex: none; width: 3rem; height: 3rem }
.legend p { margin: 0; color: var(--faint); font-size: 0.86rem }
.legend b { color: var(--cream) }

.mark circle { fill: var(--cream) }
.mark path { fill: none; stroke: var(--ink); stroke-width: 2.6; stroke-linecap: round; stroke-linejoin: round }

.help h2 { outline: none }
.help .legend { margin-block: 0.8rem }
