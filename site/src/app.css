.page {
  display: grid;
  grid-template: auto 1fr / minmax(0, 1fr);
  min-height: 100dvh;
  overflow: clip;
  color: var(--cream);
  background: radial-gradient(ellipse at 50% 50dvh, #43205c, var(--night) 70%);
}

/* Its background hides the crowd, which spills out of the ring's drawing. */
header {
  display: flex;
  align-items: center;
  gap: 0.5rem 1rem;
  padding: 0.75rem 1.25rem;
  background: linear-gradient(var(--night) 75%, transparent);
  z-index: 1;
}

h1 {
  margin: 0;
  font-size: 1.6rem;
  font-weight: 800;
  color: var(--gold);
  text-shadow: 2px 2px 0 #c2185b;
  text-transform: uppercase;
  white-space: nowrap;
}
h1 small { color: var(--cream); font-size: 0.62em; font-style: italic; text-transform: none; text-shadow: none }

.tagline { flex: 1; margin: 0; color: var(--faint); font-size: 0.85rem; line-height: 1.25 }

/* Each screen lays out the areas in its own way. */
main {
  /* A hint isn't made to scroll in less than this, which is nearly four lines. */
  --least-hint-height: 4.75rem;
  display: grid;
  gap: 0.75rem 1rem;
  padding: 0 1.25rem 1rem;
}

.stage { grid-area: stage }
.extras { display: flex }
