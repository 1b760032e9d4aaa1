.levels {
  display: flex;
  margin-left: auto;
  padding: 3px;
  border: 1px solid var(--line);
  border-radius: 99px;
  background: var(--panel);
}

.levels button {
  flex: auto;
  padding: 0.35rem 0.85rem;
  border-radius: 99px;
  color: var(--faint);
  font-size: 0.88rem;
  font-weight: 600;
  text-align: center;
  white-space: nowrap;
}
.levels button:hover { color: var(--cream) }
.levels button[aria-pressed="true"] { background: var(--gold); color: var(--ink) }

/* Stars go under the title, so that earning them doesn't widen the buttons. */
.levels small { display: block; color: inherit; font-size: 0.75em; line-height: 1 }

.number { display: flex; align-items: center; font-weight: 600; white-space: nowrap }
.number span { display: flex; gap: 0.2rem; align-items: center; justify-content: center; min-width: 3.2rem }
.number span :global(svg) { color: var(--good) }
