.tools { display: flex }

/* The look enlarges buttons for a touch screen, and a phone hasn't the room for all of that. */
@media (width < 40rem) {
  .tools { grid-area: tools; min-width: 0 }
  button { flex: 0 1 auto; width: 2.25rem; min-width: 0; height: var(--button-height); min-height: 0 }
}
