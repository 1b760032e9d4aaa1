/* Anything narrower than a laptop. A small window or a tablet on its side has just these rules, with
   the ring beside one column of cards. An upright tablet and a phone start from them. */
@media (width < 70rem) {
  .page main {
    grid-template:
      "stage moves" auto
      "stage ringside" auto
      "stage chart" auto
      "stage rules" 1fr
      / minmax(0, 1fr) 22rem;
  }

  .page .stage { position: sticky; top: 0.5rem; height: calc(100dvh - 7.5rem) }

  /* The title and the buttons take the first row, and the choice of match takes the second. */
  .page > header { flex-wrap: wrap; column-gap: 0.5rem }
  .page > header::after { content: ""; flex: 0 0 100%; margin-top: -0.5rem }
  .page .levels { order: 1; margin: 0 }
  .page .number { order: 3; margin-left: auto }

  /* The chart may be off the screen, so each move's button shows what it's known to beat. */
  .page .victims { display: flex; align-items: center; gap: 1px; height: 1rem; color: var(--faint); font-size: 0.6rem; font-weight: 400 }
  .page .victims:has(.victim)::before { content: "beats"; margin-right: 1px }
  .page .victims:has(.victim:nth-child(3))::before { content: none }
  .page .victim { width: 0.9rem; height: 0.9rem }

  .page .star { max-width: 17rem; justify-self: center }
}
