.trial-buttons { display: flex; gap: 0.4rem }
.trial-buttons:has(.ending) { grid-column: 1 / -1 }
button { flex: auto; white-space: nowrap }
.ending { border-color: transparent; background: var(--trial); color: var(--ink); font-weight: 700 }
.ending:enabled:hover { filter: brightness(1.12) }

/* A phone has What if along the bottom, and stacks the three endings in the corner. */
@media (width < 40rem) {
  .trial-buttons { grid-area: trial; justify-self: start }
  .trial-buttons:has(.ending) {
    display: grid;
    grid-template-columns: 1fr 1fr;
    grid-area: words / trial / trial / trial;
    place-self: end;
    gap: 0.25rem;
    width: var(--endings-width);
  }

  .ending:last-child { grid-column: 1 / -1 }
  button { height: var(--button-height); min-height: 0; padding: 0 0.4rem; font-size: 0.875rem }
}

/* A phone with a larger font, as in app.css, gives the endings a row of their own. */
@media (360px <= width < 22.5rem), (340px <= width < 21.2rem), (width < 20rem) {
  .trial-buttons:has(.ending) { display: flex; flex-wrap: wrap; width: 100% }
}
