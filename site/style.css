@import "stet/look";

@palette { color: #c8372d; gray: warm }

:root {
  --mat: #24564e;
  --paper: #faf6ec;
  --graphite: #33333c;
  --faint-pencil: #6b6870;
  --red-pencil: #c8372d;
  --blue-pencil: #1f6cb8;
  --radius: 4px;
  --font-sans: "Avenir Next", Avenir, "Century Gothic", "Segoe UI", system-ui, sans-serif;
  --font-heading: Georgia, "Times New Roman", serif;
}

/* A high-contrast theme leaves drawings their own colors, so the pencils go by its paper and ink. */
@media (forced-colors: active) {
  :root {
    --paper: Canvas;
    --graphite: CanvasText;
    --red-pencil: color-mix(in srgb, red 80%, CanvasText);
    --blue-pencil: color-mix(in srgb, #1f7fff 75%, CanvasText);
  }
}

main {
  --shortest-stage: min(22rem, 100dvh - 4.5rem);
  display: grid;
  grid-template: minmax(var(--shortest-stage), 1fr) auto / minmax(0, 1fr);
  min-height: 100dvh;
  color: var(--graphite);
  background: var(--paper);
}

/* In a short window, the sheet scrolls under the stage, so that the teeth stay in sight. */
.stage {
  container-type: size;
  position: sticky;
  top: 0;
  z-index: 1;
  height: 100%;
  margin-bottom: -100rem; /* This lets it slide out of its row. */
  overflow: hidden;
  background: var(--mat);
}

/* A control that gets the focus is scrolled out from under the stage, ring and all. */
.drawing-sheet :not(dialog *) { scroll-margin-top: calc(var(--shortest-stage) + 0.4rem) }

.stage > header {
  position: absolute;
  top: 1.1rem;
  left: 1.5rem;
  width: 13.6em;
  padding: 0.7em 0.9em;
  font-size: 1rem;
  background: var(--paper);
  box-shadow: 0 2px 8px #0005;
  pointer-events: none;
}

h1 { margin: 0; font: italic 700 2em/0.95 var(--font-heading); letter-spacing: -0.02em }
h1 + p { margin: 0.5em 0 0; font: italic 0.85em/1.25 var(--font-heading); text-wrap: balance }

.caption {
  position: absolute;
  inset: auto 1rem 0.75rem;
  width: fit-content;
  margin: 0 auto;
  padding: 0.35rem 1.1rem;
  font: italic 1.15rem/1.3 var(--font-heading);
  text-align: center;
  background: #fbf0cd;
  box-shadow: 0 2px 6px #0004;
  rotate: -0.4deg;
  pointer-events: none;
}

/* It's out of sight, but a screen reader still finds it. */
.caption.left-out { translate: -100vw }

/* This makes room for the print. */
@container (aspect-ratio < 1.9) {
  .stage > button ~ .caption { left: calc(17cqh + 1.5rem) }
}

/* On a low, wide stage, the title gives way to the print. Its box stays, so that the camera doesn't
   jump, and so do its words for a screen reader. */
@container (aspect-ratio >= 1.9) and (height < 28rem) {
  .stage > header:has(~ button) { background: none; box-shadow: none }
  .stage > header:has(~ button) > * { translate: -100vw }
}

.drawing-sheet {
  display: grid;
  gap: 0.4rem;
  grid-template-columns: minmax(0, 1fr);
  padding: 0.4rem 1.5rem 0.8rem;
}

/* The stave shares its row, so that the buttons there take no height from the model. */
.score { display: grid; gap: 0.5rem; grid-template-columns: minmax(0, 1fr) auto }

.controls {
  display: flex;
  flex-wrap: wrap;
  gap: 0.6rem 1rem;
  align-items: end;
  justify-content: space-between;
}

/* A toast lies on the gauge, where it hides no tooth and no control. */
.toasts { --toasts-inset: 0.5rem 0.75rem auto auto; width: fit-content; max-width: 11.1rem }
.toast { gap: 0.2rem; padding: 0.35rem 0.2rem 0.35rem 0.6rem; font-size: 0.8rem; line-height: 1.2 }
.toast kbd { display: none }
.toast ~ .toast { display: none } /* The newest comes first. */

/* In a small window, the caption has to fit below the fallen tooth. */
@media (width < 56rem), (height < 36rem) {
  .stage > header { top: 0.75rem; left: 0.75rem; width: 12.6em; font-size: 0.82rem }
  h1 { font-size: 1.7em }
  .caption { bottom: 0.25rem; padding: 0.15rem 0.7rem; font-size: 0.95rem; line-height: 1.2 }
  .drawing-sheet { padding-inline: 0.75rem }
}

/* On a phone that's held sideways, the buttons come before the stave, so that they're in sight. */
@media (height < 36rem) {
  .controls { order: -1 }
}
