/* A phone with a larger font. phone.css needs 22.5rem of width, which such a font may not leave, so
   here the page grows downward instead.

   `(width < 22.5rem)` would also take in phones of 320 to 359 pixels with the usual font of 16
   pixels, which are to keep phone.css's layout. No query gives the font's size. But a range that
   runs from pixels to rem is empty at the usual font, and opens as the font grows. So three ranges
   are laid end to end, such that they meet once the font is 17 pixels:

                 at 16 pixels    at 17 pixels
     20rem       320             340
     21.2rem     339.2           360.4
     22.5rem     360             382.5

   21.2rem is there because it's under 340 at the one font, and over 360 at the other. */
@media (width < 20rem), (340px <= width < 21.2rem), (360px <= width < 22.5rem) {
  div.page { height: auto; min-height: 100svh }
  .page main { grid-template-rows: auto auto 1fr }
  .page .stage { height: 88vw; margin-block: 0 }

  .page .levels { display: grid; grid-template-columns: 1fr 1fr; border-radius: 1rem }
  .page .number { order: 3; margin-inline: auto }

  /* The five moves still share one row. */
  .page .moves { gap: 2px }
  .page .column .choose { font-size: min(0.68rem, 3.5vw) }
  .page .medal { width: 11vw; height: 11vw }
  .page .victims { font-size: 2.7vw }
  .page .victim { width: 4vw; height: 4vw }

  /* The chart's star needs 164 pixels for its circles to be 24 across. */
  .page .chart-card { grid-template-columns: minmax(164px, 1fr) minmax(0, 1fr) }
  .page .star { height: auto }
  .page .pip, .page .broken .pip { width: 16px; height: 16px }
  .page .chart-card .verb { flex: auto; white-space: normal }

  /* The rows go under the star where they wouldn't fit beside it. Under 17.5rem, their type is too
     large for half of the card, and under 360 pixels, the star takes more than its half. */
  @media (width < 17.5rem), (width < 360px) {
    .page .chart-card { grid-template: "title" "star" "rows" / minmax(0, 1fr) }
    .page .star { max-width: 60vw }
    .page .pip, .page .broken .pip { width: 1rem; height: 1rem }
  }

  /* The words take the ringside card's whole width, with room for four lines, and the buttons wrap. */
  .page .ringside { --words-height: 4.4rem; display: flex; flex-wrap: wrap; align-content: end; gap: 0.25rem }
  .page .ringside [role="status"] { flex: 100%; order: -1; min-height: var(--words-height) }
  .page .ringside:not(.in-trial) .standing, .page .ringside .count, .page .ringside .supposition { margin-right: 0 }
  .page .hint { height: var(--words-height) }
  .page .hint > button { flex: none; width: 1.5rem; max-height: none }
  .page .check { height: var(--button-height) }
  .page .bar > .primary { flex: 1 0 5.25rem; order: 1; margin: 0 }

  /* The tools fill a row with the switch between the cards, and a trial's endings have their own. */
  .page .tools { flex: 0 0 calc(100% - 4rem) }
  .page .switch { margin: 0 }
  .page .trial-buttons:has(.ending) { display: flex; flex-wrap: wrap; width: 100% }
}
