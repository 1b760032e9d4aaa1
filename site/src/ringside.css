.ringside { grid-area: ringside; grid-template-columns: repeat(2, minmax(0, 1fr)); column-gap: 0.4rem }
.bar, [role="status"] { grid-column: 1 / -1 }

.bar { display: flex; flex-wrap: wrap; align-items: center; justify-content: space-between; gap: 0.3rem }
.standing { color: var(--faint) }
.count { color: var(--gold); font-weight: 700 }
.check { background: var(--line); color: var(--cream) }
.check:enabled:hover { filter: brightness(1.12) }

.ringside.in-trial { border-color: var(--trial); box-shadow: 0 0 0 1px var(--trial) }
.ringside .supposition { min-height: 2.8em; margin-top: 0.5rem; color: var(--trial); font-size: 1rem; font-weight: 700 }

.hint {
  display: flex;
  align-items: start;
  padding: 0.2rem 0 0.2rem 0.7rem;
  border-left: 3px solid var(--marked);
}

/* A long hint scrolls, so that its card fits the screen. A pink glow shows that there's more. */
.lines {
  display: grid;
  flex: 1;
  align-content: start;
  gap: 0.45rem;
  max-height: max(4.75rem, 100dvh - var(--around-hint, 10.5rem));
  overflow-y: auto;
  background:
    linear-gradient(var(--panel), var(--panel)) bottom / 100% 0.7rem no-repeat local,
    linear-gradient(transparent, #ff8fdc80) left 0 bottom 1px / 100% 0.6rem no-repeat;
}
.lines p:last-child { font-weight: 700 }

.switch { display: none; background: var(--line); color: var(--cream) }
.switch.broken { background: #c40f28; color: #fff; outline-color: #fff }

/* The card is narrowest here, and the hint's button may take a row of its own. */
@media (width >= 70rem) {
  .ringside { --around-hint: 13.5rem }
}

/* An upright tablet has the ring, the moves and this card on its screen at once. */
@media (40rem <= width < 70rem) and (orientation: portrait) {
  .ringside { --around-hint: calc(var(--stage-height) + 30rem); row-gap: 0.3rem }
  .ringside .supposition { margin-top: 0; font-size: 0.9rem }
}

/* The words take what room is left, and the buttons stay put along the bottom of the screen. */
@media (width < 40rem) {
  .ringside {
    --endings-width: 7rem;
    --check-width: 3.5rem;
    --check-height: calc(var(--button-height) - 0.25rem);
    grid-template:
      "words words words words" minmax(0, 1fr)
      "tools switch trial hint" auto
      / minmax(0, max-content) max-content minmax(max-content, 1fr) max-content;
    align-content: stretch;
    column-gap: 0;
  }

  [role="status"] { grid-area: words; contain: inline-size }
  .bar { display: contents }
  .bar > button, .check { height: var(--button-height); min-height: 0; padding: 0 0.4rem; font-size: 0.875rem }
  .bar > .primary { grid-area: hint; min-width: 5rem; margin-left: 0.25rem }
  .switch { display: inline-flex; grid-area: switch; width: 3.5rem; margin-inline: 0.25rem }

  /* The bottom row is full, so Check stands beside the words, under a hint's closing button. */
  .check { grid-area: words; place-self: end; width: var(--check-width); height: var(--check-height) }
  .ringside:not(.in-trial) .standing, .ringside .count { margin-right: calc(var(--check-width) + 0.25rem) }
  .hint > :global(button) { width: var(--check-width); max-height: calc(100% - var(--check-height)) }

  /* The question stands beside Keep and Drop, and takes the room that it needs from the standing. */
  .in-trial [role="status"] { display: grid; grid-template-rows: minmax(0, 1fr) auto }
  .in-trial .standing { overflow-y: auto; font-size: 0.72rem }
  .ringside .supposition {
    align-content: center;
    min-height: var(--button-height);
    margin: 0 calc(var(--endings-width) + 0.25rem) 0 0;
    font-size: 0.82rem;
    line-height: 1rem;
  }

  .hint { height: 100%; padding: 0 0 0 0.5rem }
  .lines { gap: 0.1rem; height: 100%; max-height: none; overscroll-behavior: contain }
}

/* What if takes the room of the hint's bulb. */
@media (width < 25rem) {
  .primary :global(svg) { display: none }
}

@media (width < 22.5rem) {
  .bar > .primary { min-width: 0 }
}

/* A phone with a larger font, as in app.css. The words take the whole width, and the buttons wrap. */
@media (360px <= width < 22.5rem), (340px <= width < 21.2rem), (width < 20rem) {
  .ringside { display: flex; flex-wrap: wrap; align-content: end; gap: 0.25rem }
  [role="status"] { flex: 100%; order: -1; min-height: 4.4rem }
  .ringside:not(.in-trial) .standing, .ringside .count, .ringside .supposition { margin-right: 0 }
  .hint { height: 4.4rem }
  .hint > :global(button) { flex: none; width: 1.5rem; max-height: none }
  .switch { margin: 0 }
  .check { height: var(--button-height) }
  .bar > .primary { flex: 1 0 5.25rem; order: 1; margin: 0 }
}
