.tools { display: flex }

/* The look enlarges buttons for a touch screen, and a phone hasn't the room for all of that. */
@media (width < 40rem) {
  .tools { grid-area: tools; min-width: 0 }
  button { flex: 0 1 auto; width: 2.25rem; min-width: 0; height: var(--button-height); min-height: 0 }
}

/* A phone with a larger font, as in app.css. These fill a row with the switch between the cards. */
@media (360px <= width < 22.5rem), (340px <= width < 21.2rem), (width < 20rem) {
  .tools { flex: 0 0 calc(100% - 4rem) }
}
