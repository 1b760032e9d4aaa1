.page {
  display: grid;
  grid-template: auto 1fr / minmax(0, 1fr);
  min-height: 100dvh;
  overflow: clip;
  color: var(--cream);
  background: radial-gradient(ellipse at 50% 50dvh, #43205c, var(--night) 70%);
}

header { display: flex; align-items: center; gap: 0.5rem 1.5rem; padding: 0.75rem 1.5rem; z-index: 1 }

h1 {
  margin: 0;
  font-size: 1.6rem;
  font-weight: 800;
  color: var(--gold);
  text-shadow: 2px 2px 0 #c2185b;
  text-transform: uppercase;
  white-space: nowrap;
}
h1 small { color: var(--cream); font-size: 0.62em; font-style: italic; text-transform: none; text-shadow: none }

main {
  display: grid;
  grid-template:
    "chart stage moves" auto
    "chart stage ringside" auto
    "chart stage rules" 1fr
    / clamp(15rem, 20vw, 21rem) minmax(0, 1fr) clamp(19rem, 23vw, 23rem);
  gap: 0.75rem 1rem;
  padding: 0 1.25rem 1rem;
}

.stage { grid-area: stage; height: max(100dvh - 5rem, 30rem) }
.extras { display: flex }
