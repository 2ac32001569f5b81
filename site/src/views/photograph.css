canvas { display: block; width: 100%; height: auto; box-shadow: 0 4px 14px #0006 }

.print {
  position: absolute;
  bottom: 4.4rem;
  left: 3.5%;
  width: clamp(5.5rem, min(15vw, 28vh), 18rem);
  height: auto;
  padding: 0;
  rotate: -5deg;
  cursor: zoom-in;
}

/* With no room beside the teeth, the print lies in the corner, next to the caption. */
@container (aspect-ratio < 1.9) {
  .print { bottom: 0.5rem; left: 1rem; width: 17cqh }
}

.album { width: fit-content; text-align: center; background: var(--paper) }

/* The print gets the height that the words and the buttons leave, and is 0.79 times as wide. */
.album canvas {
  --rest: 18rem;
  width: min(48dvh, 0.79 * (100dvh - var(--rest)));
  max-width: 100%;
  margin: 0.5rem auto 0;
  rotate: -1.5deg;
}

.album p {
  max-width: 22rem;
  margin: 1.2rem auto 1rem;
  font: italic 1.1rem/1.35 var(--font-heading);
  color: var(--graphite);
}

.choices { display: grid; gap: 0.4rem; grid-template-columns: 1fr 1fr }

@media (width < 32rem), (height < 30rem) {
  .album { padding: 0.9rem }
  .album canvas { --rest: 15.5rem }
  .album p { margin: 0.9rem auto 0.7rem; font-size: 1rem }

  .choices :global(button) {
    height: 2.75rem;
    padding: 0 0.5rem;
    font-size: 0.85rem;
    line-height: 1.15;
    white-space: normal;
  }
}

/* On a phone that's held sideways, the print is beside the rest. */
@media (height < 30rem) and (orientation: landscape) {
  .album { display: grid; gap: 0 1.2rem; grid-template-columns: auto minmax(0, 19rem) }
  .album canvas { width: min(36vw, 0.79 * (100dvh - 5.25rem)); grid-row: span 2; margin: auto }
  .album p { align-self: end; margin-top: 0 }
  .choices { align-self: start }
}

@media (prefers-reduced-motion: no-preference) {
  .print { transform-origin: bottom left; animation: land 1.8s ease-in-out }
}

/* The print is held up for a look while the melody rests, which is for at least 1.89 seconds, and
   then put down out of the way. */
@keyframes land {
  0% { translate: 10vw 0; scale: 1.9; opacity: 0; filter: brightness(3) }
  20%, 75% { translate: 10vw 0; scale: 1.9; opacity: 1; filter: none }
}
