.move-card { grid-area: moves }
.record { min-height: 2.8em }

.moves { display: grid; grid-template-columns: repeat(5, minmax(0, 1fr)); gap: 5px }
.column { display: grid; grid-template-columns: minmax(0, 1fr); gap: 4px }

.column button {
  display: grid;
  place-items: center;
  padding: 0;
  border: 1px solid var(--line);
  border-radius: 10px;
  background: #ffffff0a;
  color: var(--cream);
  transition: background 0.15s, border-color 0.15s;
}
.column button:enabled:hover { border-color: var(--move); background: #ffffff1c }
.column button:disabled { opacity: 0.6 }

.column .choose { gap: 3px; padding: 7px 0 5px; font-size: 0.68rem; font-weight: 600 }
.column .choose[aria-pressed="true"] { opacity: 1; border-color: var(--move); box-shadow: 0 0 0 2px var(--move) }
.medal { width: 2.4rem; height: 2.4rem; transition: opacity 0.15s, filter 0.15s }
.crossed-out .medal { opacity: 0.4; filter: grayscale(0.7) }
.crossed-out .choose span:not(.victims) { color: var(--faint); text-decoration: line-through }

.column .cross { height: 1.9rem; color: var(--faint) }
.column .cross[aria-pressed="true"] { background: var(--line); color: var(--cream) }

/* Only a narrow screen shows these. */
.victims { display: none }
