.keeping { display: flex; gap: 0.3rem; align-items: center }
[aria-disabled="true"] { opacity: 0.45; cursor: default }

/* On a phone, each has its name on two lines, to leave most of the row to the stave. */
@media (width < 40rem) {
  .keeping button {
    max-width: 4.1rem;
    height: 2.75rem;
    padding: 0 0.4rem;
    font-size: 0.8rem;
    line-height: 1.15;
    white-space: normal;
  }

  .keeping :global(svg) { display: none }
}

textarea { max-height: 25dvh; word-break: break-all }
