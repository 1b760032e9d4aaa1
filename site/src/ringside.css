.ringside { grid-area: ringside }

.bar { display: flex; flex-wrap: wrap; align-items: center; justify-content: space-between; gap: 0.3rem }
.standing { color: var(--faint) }

.ringside.in-trial { border-color: var(--trial); box-shadow: 0 0 0 1px var(--trial) }
.ringside .supposition { min-height: 2.8em; margin-top: 0.5rem; color: var(--trial); font-size: 1rem; font-weight: 700 }

.hint {
  display: flex;
  align-items: start;
  padding: 0.2rem 0 0.2rem 0.7rem;
  border-left: 3px solid var(--marked);
}
.lines { display: grid; flex: 1; gap: 0.45rem }
.lines p:last-child { font-weight: 700 }

.switch { display: none; background: var(--line); color: var(--cream) }
.switch.broken { background: #c40f28; color: #fff; outline-color: #fff }

/* The words take what room is left, and the buttons stay put along the bottom of the screen. */
@media (width < 40rem) {
  .ringside { grid-template: minmax(0, 1fr) auto / minmax(0, 1fr); align-content: stretch }
  .bar { order: 1; flex-wrap: nowrap; gap: 0.25rem }
  .bar > button { flex: none; height: var(--button-height); min-height: 0; padding: 0 0.5rem; font-size: 0.875rem }
  .switch { display: inline-flex; width: 3.9rem; margin-right: auto }
  .hint { height: 100%; padding: 0 0 0 0.5rem }

  /* A pink glow at the bottom shows that there's more to scroll to. */
  .lines {
    align-content: start;
    gap: 0.1rem;
    height: 100%;
    overflow-y: auto;
    overscroll-behavior: contain;
    background:
      linear-gradient(var(--panel), var(--panel)) bottom / 100% 0.7rem no-repeat local,
      linear-gradient(transparent, #ff8fdc80) bottom / 100% 0.6rem no-repeat;
  }
}
