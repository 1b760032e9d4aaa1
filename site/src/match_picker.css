.levels {
  display: flex;
  margin-left: auto;
  padding: 3px;
  border: 1px solid var(--line);
  border-radius: 99px;
  background: var(--panel);
}

.levels button {
  flex: auto;
  padding: 0.35rem 0.85rem;
  border-radius: 99px;
  color: var(--faint);
  font-size: 0.88rem;
  font-weight: 600;
  text-align: center;
  white-space: nowrap;
}
.levels button:hover { color: var(--cream) }
.levels button[aria-pressed="true"] { background: var(--gold); color: var(--ink) }
.levels small { color: inherit; font-size: 0.75em }

.number { display: flex; align-items: center; font-weight: 600; white-space: nowrap }
.number span { display: flex; gap: 0.2rem; align-items: center; justify-content: center; min-width: 3.2rem }
.number span :global(svg) { color: var(--good) }

/* Where room is short, stars go under the title, so that earning them doesn't widen the buttons. */
@media (width < 80rem) {
  .levels small { display: block; line-height: 1 }
}

@media (width < 70rem) {
  .levels { order: 1; margin: 0 }
  .number { order: 3; margin-left: auto }
}

@media (width < 40rem) {
  .levels { flex: 1 0 100%; padding: 1px }
  .levels button { height: 1.8rem; padding: 0 0.3rem; font-size: 0.8rem; line-height: 1.1 }
  .number { order: 0; font-size: 0.875rem }
}

/* A phone with a larger font, as in app.css. */
@media (360px <= width < 22.5rem), (340px <= width < 21.2rem), (width < 20rem) {
  .levels { display: grid; grid-template-columns: 1fr 1fr; border-radius: 1rem }
  .number { order: 3; margin-inline: auto }
}
