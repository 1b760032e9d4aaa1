.ringside {
  /* The height that a hint leaves for the rest of this card: its rows of buttons, as high as they are
     on a touch screen, its padding and gaps, and a margin between it and the screen's edges. */
  --button-rows: 2;
  --button-row-height: 3rem;
  --frame-height: 3rem;
  --spare-height: 1.5rem;
  --around-hint: calc(var(--button-rows) * var(--button-row-height) + var(--frame-height) + var(--spare-height));
  grid-area: ringside;
  grid-template-columns: repeat(2, minmax(0, 1fr));
  column-gap: 0.4rem;
}

.bar, [role="status"] { grid-column: 1 / -1 }

.bar { display: flex; flex-wrap: wrap; align-items: center; justify-content: space-between; gap: 0.3rem }
.standing { color: var(--faint) }
.count { color: var(--gold); font-weight: 700 }
.check { background: var(--line); color: var(--cream) }
.check:enabled:hover { filter: brightness(1.12) }

.ringside.in-trial { border-color: var(--trial); box-shadow: 0 0 0 1px var(--trial) }
.ringside .supposition { min-height: 2.8em; margin-top: 0.5rem; color: var(--trial); font-size: 1rem; font-weight: 700 }

.hint {
  display: flex;
  align-items: start;
  padding: 0.2rem 0 0.2rem 0.7rem;
  border-left: 3px solid var(--marked);
}

/* A long hint scrolls, so that its card fits the screen. A pink glow shows that there's more. */
.lines {
  display: grid;
  flex: 1;
  align-content: start;
  gap: 0.45rem;
  max-height: max(var(--least-hint-height), 100dvh - var(--around-hint));
  overflow-y: auto;
  background:
    linear-gradient(var(--panel), var(--panel)) bottom / 100% 0.7rem no-repeat local,
    linear-gradient(transparent, #ff8fdc80) left 0 bottom 1px / 100% 0.6rem no-repeat;
}
.lines p:last-child { font-weight: 700 }

/* Only a phone shows this. */
.switch { display: none; background: var(--line); color: var(--cream) }
.switch.broken { background: #c40f28; color: #fff; outline-color: #fff }
