.page {
  display: grid;
  grid-template: auto 1fr / minmax(0, 1fr);
  min-height: 100dvh;
  overflow: clip;
  color: var(--cream);
  background: radial-gradient(ellipse at 50% 50dvh, #43205c, var(--night) 70%);
}

/* Its background hides the crowd, which spills out of the ring's drawing. */
header {
  display: flex;
  align-items: center;
  gap: 0.5rem 1rem;
  padding: 0.75rem 1.25rem;
  background: linear-gradient(var(--night) 75%, transparent);
  z-index: 1;
}

h1 {
  margin: 0;
  font-size: 1.6rem;
  font-weight: 800;
  color: var(--gold);
  text-shadow: 2px 2px 0 #c2185b;
  text-transform: uppercase;
  white-space: nowrap;
}
h1 small { color: var(--cream); font-size: 0.62em; font-style: italic; text-transform: none; text-shadow: none }

.tagline { flex: 1; margin: 0; color: var(--faint); font-size: 0.85rem; line-height: 1.25 }

main {
  display: grid;
  grid-template:
    "chart stage moves" auto
    "chart stage ringside" auto
    "chart stage rules" 1fr
    / clamp(15rem, 20vw, 21rem) minmax(0, 1fr) clamp(20.5rem, 23vw, 23rem);
  gap: 0.75rem 1rem;
  padding: 0 1.25rem 1rem;
}

.stage { grid-area: stage; height: max(100dvh - 5rem, 30rem) }
.extras { display: flex }

/* On a tablet or a small window, the chart goes under the moves. */
@media (width < 70rem) {
  main {
    grid-template:
      "stage moves" auto
      "stage ringside" auto
      "stage chart" auto
      "stage rules" 1fr
      / minmax(0, 1fr) 22rem;
  }

  .stage { position: sticky; top: 0.5rem; height: calc(100dvh - 7.5rem) }

  /* The title and the buttons take the first row, and the choice of match takes the second. */
  header { flex-wrap: wrap; column-gap: 0.5rem }
  header::after { content: ""; flex: 0 0 100%; margin-top: -0.5rem }
}

@media (width < 70rem) and (orientation: portrait) {
  main {
    /* The ring leaves room for the header above it, and for the moves and the words below. */
    --stage-height: min(82vw, 56dvh, max(100dvh - 34.75rem, 320px));
    grid-template:
      "stage stage" auto
      "moves chart" auto
      "ringside chart" auto
      "rules chart" 1fr
      / minmax(0, 1fr) minmax(0, 1fr);
    row-gap: 0.5rem;
  }

  .stage { position: static; height: var(--stage-height); margin-top: -0.75rem }
}

/* A phone has the ring, one card and the hint on its screen at once, and the legend below that. */
@media (width < 40rem) {
  .page {
    --button-height: 2rem;
    grid-template-rows: auto minmax(0, 1fr);
    height: max(100svh, 40rem);
    min-height: 0;
    overflow-y: visible;
  }

  header { gap: 0; padding: 0 0.4rem }
  header::after, .tagline { display: none }
  h1 { flex: 1; font-size: 0.85rem; line-height: 1; white-space: normal }

  main {
    position: relative;
    grid-template: "stage" auto "card" auto "ringside" minmax(0, 1fr) / minmax(0, 1fr);
    gap: 0.25rem;
    padding: 0 0.4rem 0.25rem;
  }

  main.shows-chart > :global(:is(.move-card, .result-card)), main:not(.shows-chart) > :global(.chart-card) { display: none }

  /* The corner posts and the apron may be cut off, to leave the wrestlers more room. */
  .stage { position: static; height: clamp(20rem, 49svh, 94vw); margin: -0.75rem calc(-0.4rem - 4vw) }
}

@media (width < 40rem) and (height >= 50rem) {
  .page { --button-height: 2.5rem }
  .stage { height: min(46svh, 94vw); margin-block: 0 }
}

/* All that needs 22.5rem of width, which a larger font may not leave, so the page grows downward
   instead. These ranges take in every such phone from 320 pixels wide, and none that has the usual
   font of 16 pixels. The cards' styles repeat them. */
@media (360px <= width < 22.5rem), (340px <= width < 21.2rem), (width < 20rem) {
  .page { height: auto; min-height: 100svh }
  main { grid-template-rows: auto auto 1fr }
  .stage { height: 88vw; margin-block: 0 }
}
