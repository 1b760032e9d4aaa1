/* A phone and an upright tablet both draw the ring small, so they share these larger names. */
@media (width < 40rem), (40rem <= width < 70rem) and (orientation: portrait) {
  /* The arena is drawn at 0.37 pixels to a unit or more, so a name in this type is over 10 pixels. It
     needs all the room between her hat and her emblem, so its outline takes the place of the belt. */
  .page .name-tag rect { display: none }
  .page .name-tag text {
    font-size: calc(29px / var(--scale));
    stroke: var(--belt);
    stroke-width: 0.3em;
    stroke-linejoin: round;
    paint-order: stroke;
  }

  /* Her pencil marks line up under her name, which would hide the first and the last. */
  .page .wrestler:is(.marked, .supposed) .pencil { transform: translate(calc((var(--spot) - 2) * 19px), 23px) }
}
