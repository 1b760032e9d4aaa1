/* An upright tablet has the ring, the moves and the ringside card on its screen at once. */
@media (40rem <= width < 70rem) and (orientation: portrait) {
  .page main {
    /* The heights of all but the ring and a hint's lines, as measured on a touch screen, to about a
       quarter of a rem. The moves count with the gap on each side, and the ringside card with its
       padding and two rows of buttons. */
    --header-height: 7.75rem;
    --moves-height: 14.5rem;
    --ringside-height: 7.75rem;
    --rest-height: calc(var(--header-height) + var(--moves-height) + var(--ringside-height));

    /* The ring leaves room for those and for the shortest hint. A longer one has what's left. */
    --room-for-ring: calc(100dvh - (var(--rest-height) + var(--least-hint-height)));
    --stage-height: min(82vw, 56dvh, max(var(--room-for-ring), 320px));
    grid-template:
      "stage stage" auto
      "moves chart" auto
      "ringside chart" auto
      "rules chart" 1fr
      / minmax(0, 1fr) minmax(0, 1fr);
    row-gap: 0.5rem;
  }

  .page .stage { position: static; height: var(--stage-height); margin-top: -0.75rem }
  .page .panel { padding-block: 0.5rem }
  .page .column .choose { font-size: min(0.68rem, 1.5vw) }
  .page .ringside { --around-hint: calc(var(--stage-height) + var(--rest-height)); row-gap: 0.3rem }
  .page .ringside .supposition { margin-top: 0; font-size: 0.9rem }
}
