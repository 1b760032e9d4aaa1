.ringside { grid-area: ringside }

.bar { display: flex; flex-wrap: wrap; align-items: center; justify-content: space-between; gap: 0.3rem }
.standing { color: var(--faint) }

.hint {
  display: flex;
  align-items: start;
  padding: 0.2rem 0 0.2rem 0.7rem;
  border-left: 3px solid var(--marked);
}
.lines { display: grid; flex: 1; gap: 0.45rem }
.lines p:last-child { font-weight: 700 }
