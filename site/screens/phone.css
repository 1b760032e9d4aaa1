/* A phone has the ring, one card and the hint on its screen at once, and the legend below that. */
@media (width < 40rem) {
  div.page {
    --button-height: 2rem;
    grid-template-rows: auto minmax(0, 1fr);
    height: max(100svh, 40rem);
    min-height: 0;
    overflow-y: visible;
  }

  /* The header */
  .page > header { gap: 0; padding: 0 0.4rem }
  .page > header::after, .page .tagline { display: none }
  .page h1 { flex: 1; font-size: 0.85rem; line-height: 1; white-space: normal }
  .page .levels { flex: 1 0 100%; padding: 1px }
  .page .levels button { height: 1.8rem; padding: 0 0.3rem; font-size: 0.8rem; line-height: 1.1 }
  .page .number { order: 0; font-size: 0.875rem }

  /* The look enlarges buttons for a touch screen, and a phone hasn't the room for all of that. */
  .page .tool { flex: 0 1 auto; width: 2.25rem; min-width: 0; height: var(--button-height); min-height: 0 }

  /* The ring and the cards */
  .page main {
    position: relative;
    grid-template: "stage" auto "card" auto "ringside" minmax(0, 1fr) / minmax(0, 1fr);
    gap: 0.25rem;
    padding: 0 0.4rem 0.25rem;
  }

  .page main.shows-chart > :is(.move-card, .result-card), .page main:not(.shows-chart) > .chart-card { display: none }

  /* The corner posts and the apron may be cut off, to leave the wrestlers more room. */
  .page .stage { position: static; height: clamp(20rem, 49svh, 94vw); margin: -0.75rem calc(-0.4rem - 4vw) }

  .page .panel { gap: 0.25rem; padding: 0.3rem 0.4rem; border-radius: 12px }
  .page .panel:not(.in-trial) { box-shadow: none }
  .page .panel h2 { font-size: 0.95rem; line-height: 1.2 }
  .page .panel p { line-height: 1.25 }
  .page .panel:where(:not(.rules-card)) p { font-size: 0.82rem }
  .page .result-card { grid-area: card; gap: 0.6rem; padding: 0.9rem }
  .page .rules-card { position: absolute; grid-area: auto; inset: 100% 0.4rem auto; padding: 0.9rem }

  /* The moves */
  .page .move-card { grid-area: card }
  .page .move-card hgroup { display: block; min-height: 2.4rem; font-size: 0.82rem; line-height: 1.25 }
  .page .move-card h2 { display: inline; margin-right: 0.5rem }
  .page .record { display: inline }
  .page .column .choose { gap: 0; padding: 4px 0 2px }
  .page .medal { width: 2rem; height: 2rem }

  /* The chart's rows stand beside its star, and how to press it is only told where there's room. */
  .page .chart-card { grid-area: card; grid-template: "star title" auto "star rows" 1fr / minmax(0, 1fr) minmax(0, 1fr); gap: 0 0.25rem }
  .page .chart-card hgroup { display: contents }
  .page .chart-card h2 { grid-area: title; padding-left: 3px }
  .page .chart-card hgroup p { display: none; grid-column: 1 / -1; order: 1 }
  .page .star { grid-area: star; height: max(9.75rem, 22svh) }
  .page .chart-card ul { grid-area: rows; gap: 1px; grid-auto-rows: 1fr }
  .page .chart-card li { gap: 2px; padding: 0 3px; font-size: 0.78rem; line-height: 1 }
  .page .chart-card .words { display: flex; flex: 1; flex-wrap: wrap; align-items: baseline; column-gap: 0.2rem; min-width: 0 }
  .page .chart-card .verb { font-size: 0.66rem; white-space: nowrap }
  .page .pip { width: 1.15rem; height: 1.15rem }
  .page .broken .pip { width: 1rem }

  /* In the ringside card, the words take what room is left, and the buttons stay put along the
     bottom of the screen. */
  .page .ringside {
    --endings-width: 7rem;
    --check-width: 3.5rem;
    --check-height: calc(var(--button-height) - 0.25rem);
    grid-template:
      "words words words words" minmax(0, 1fr)
      "tools switch trial hint" auto
      / minmax(0, max-content) max-content minmax(max-content, 1fr) max-content;
    align-content: stretch;
    column-gap: 0;
  }

  .page .ringside [role="status"] { grid-area: words; contain: inline-size }
  .page .hint { height: 100%; padding: 0 0 0 0.5rem }
  .page .lines { gap: 0.1rem; height: 100%; max-height: none; overscroll-behavior: contain }
  .page .bar { display: contents }
  .page .bar > button, .page .check, .page .trial-buttons button { height: var(--button-height); min-height: 0; padding: 0 0.4rem; font-size: 0.875rem }
  .page .tools { grid-area: tools; min-width: 0 }
  .page .switch { display: inline-flex; grid-area: switch; width: 3.5rem; margin-inline: 0.25rem }
  .page .trial-buttons { grid-area: trial; justify-self: start }
  .page .bar > .primary { grid-area: hint; min-width: 5rem; margin-left: 0.25rem }

  /* The bottom row is full, so Check stands beside the words, under a hint's closing button. */
  .page .check { grid-area: words; place-self: end; width: var(--check-width); height: var(--check-height) }
  .page .ringside:not(.in-trial) .standing, .page .ringside .count { margin-right: calc(var(--check-width) + 0.25rem) }
  .page .hint > button { width: var(--check-width); max-height: calc(100% - var(--check-height)) }

  /* A trial's three endings are stacked in the corner. */
  .page .trial-buttons:has(.ending) {
    display: grid;
    grid-template-columns: 1fr 1fr;
    grid-area: words / trial / trial / trial;
    place-self: end;
    gap: 0.25rem;
    width: var(--endings-width);
  }

  .page .ending:last-child { grid-column: 1 / -1 }

  /* Its question stands beside Keep and Drop, and takes the room that it needs from the standing. */
  .page .ringside.in-trial [role="status"] { display: grid; grid-template-rows: minmax(0, 1fr) auto }
  .page .ringside.in-trial .standing { overflow-y: auto; font-size: 0.72rem }
  .page .ringside .supposition {
    align-content: center;
    min-height: var(--button-height);
    margin: 0 calc(var(--endings-width) + 0.25rem) 0 0;
    font-size: 0.82rem;
    line-height: 1rem;
  }

  /* A tall phone has room for larger buttons, and for how to press the chart. */
  @media (height >= 50rem) {
    div.page { --button-height: 2.5rem }
    .page .stage { height: min(46svh, 94vw); margin-block: 0 }
    .page .column .choose { gap: 3px; padding: 7px 0 5px }
    .page .column .cross { height: 2.5rem }
    .page .medal { width: 2.4rem; height: 2.4rem }
    .page .chart-card hgroup p { display: block }
  }

  /* On a narrower one, What if takes the room of the hint's bulb. */
  @media (width < 25rem) {
    .page .bar > .primary svg { display: none }
  }

  /* The bottom row of buttons needs this much width, and with less the hint's button gives way. */
  @media (width < 22.5rem) {
    .page .bar > .primary { min-width: 0 }
  }
}
