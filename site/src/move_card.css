.move-card { grid-area: moves }
.record { min-height: 2.8em }

.moves { display: grid; grid-template-columns: repeat(5, minmax(0, 1fr)); gap: 5px }
.column { display: grid; grid-template-columns: minmax(0, 1fr); gap: 4px }

.column button {
  display: grid;
  place-items: center;
  padding: 0;
  border: 1px solid var(--line);
  border-radius: 10px;
  background: #ffffff0a;
  color: var(--cream);
  transition: background 0.15s, border-color 0.15s;
}
.column button:enabled:hover { border-color: var(--move); background: #ffffff1c }
.column button:disabled { opacity: 0.6 }

.column .choose { gap: 3px; padding: 7px 0 5px; font-size: 0.68rem; font-weight: 600 }
.column .choose[aria-pressed="true"] { opacity: 1; border-color: var(--move); box-shadow: 0 0 0 2px var(--move) }
.medal { width: 2.4rem; height: 2.4rem; transition: opacity 0.15s, filter 0.15s }
.crossed-out .medal { opacity: 0.4; filter: grayscale(0.7) }
.crossed-out .choose span:not(.victims) { color: var(--faint); text-decoration: line-through }

.column .cross { height: 1.9rem; color: var(--faint) }
.column .cross[aria-pressed="true"] { background: var(--line); color: var(--cream) }

/* Where the chart may be off the screen, each button shows what its move is known to beat. */
.victims { display: none }

@media (width < 70rem) {
  .victims { display: flex; align-items: center; gap: 1px; height: 1rem; color: var(--faint); font-size: 0.6rem; font-weight: 400 }
  .victims:has(.victim)::before { content: "beats"; margin-right: 1px }
  .victims:has(.victim:nth-child(3))::before { content: none }
  .victim { width: 0.9rem; height: 0.9rem }
}

@media (40rem <= width < 70rem) and (orientation: portrait) {
  .column .choose { font-size: min(0.68rem, 1.5vw) }
}

@media (width < 40rem) {
  .move-card { grid-area: card }
  hgroup { display: block; min-height: 2.4rem; font-size: 0.82rem; line-height: 1.25 }
  h2, .record { display: inline }
  .move-card h2 { margin-right: 0.5rem }
  .column .choose { gap: 0; padding: 4px 0 2px }
  .medal { width: 2rem; height: 2rem }
}

@media (width < 40rem) and (height >= 50rem) {
  .column .choose { gap: 3px; padding: 7px 0 5px }
  .medal { width: 2.4rem; height: 2.4rem }
  .column .cross { height: 2.5rem }
}

/* A phone with a larger font, as in app.css. The five moves still share one row. */
@media (360px <= width < 22.5rem), (340px <= width < 21.2rem), (width < 20rem) {
  .moves { gap: 2px }
  .column .choose { font-size: min(0.68rem, 3.5vw) }
  .medal { width: 11vw; height: 11vw }
  .victims { font-size: 2.7vw }
  .victim { width: 4vw; height: 4vw }
}
