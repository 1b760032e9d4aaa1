/* A laptop or anything wider has the chart, the ring and the other cards side by side. */
@media (width >= 70rem) {
  .page main {
    grid-template:
      "chart stage moves" auto
      "chart stage ringside" auto
      "chart stage rules" 1fr
      / clamp(15rem, 20vw, 21rem) minmax(0, 1fr) clamp(20.5rem, 23vw, 23rem);
  }

  .page .stage { height: max(100dvh - 5rem, 30rem) }

  /* This card is narrowest here, and the hint's button may take a row of its own. */
  .page .ringside { --button-rows: 3 }

  /* From here up, the header has room for a level's stars beside its title. */
  @media (width >= 80rem) {
    .page .levels small { display: inline; line-height: inherit }
  }
}
