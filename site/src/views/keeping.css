.keeping { display: flex; gap: 0.3rem; align-items: center }
[aria-disabled="true"] { opacity: 0.45; cursor: default }

/* As the window narrows, the buttons give way, to leave most of the row to the stave. */
@media (width < 64rem) {
  .keeping .undo { width: 2.75rem; padding: 0 }
  .undo span { display: none }
}

@media (width < 48rem) {
  .keeping button:not(.undo) :global(svg) { display: none }
}

/* On a phone, the names are on two lines. */
@media (width < 40rem) {
  .keeping button {
    max-width: 4.1rem;
    height: 2.75rem;
    padding: 0 0.4rem;
    font-size: 0.8rem;
    line-height: 1.15;
    white-space: normal;
  }
}

@media (width < 26rem) {
  .keeping { gap: 0.2rem }
  .keeping button { width: 2.75rem; padding: 0 }
  .keeping .leave { width: 3.6rem }
}

@media (width < 22.5rem) {
  .keeping button:not(.leave) { width: 2.3rem }
}

textarea { max-height: 25dvh; word-break: break-all }
