fieldset {
  display: flex;
  flex-flow: row nowrap;
  gap: 0.3rem;
  min-width: 0;
  margin: 0;
  padding: 0;
  border: 0;
}

legend { margin: 0 0 0.2rem; padding: 0; font: italic 0.9rem/1.2 var(--font-heading) }
[aria-disabled="true"] { opacity: 0.45; cursor: default }

.teeth { flex: 1 1 17rem; gap: 2px; max-width: 28rem }

.teeth button {
  flex: 1;
  min-width: 0;
  height: 2rem;
  padding: 0;
  border: 1px solid #b5b0aa;
  border-bottom: 4px solid #f59aa8;
  border-radius: 9px 9px 3px 3px;
  font: italic 600 0.85rem var(--font-heading);
  text-align: center;
  background: white;
}

.teeth button:hover { background: #fff5d6 }
.teeth button.touched { background: #ffe08a }
.teeth button.loose { border-color: var(--red-pencil); color: var(--red-pencil) }

.teeth button.gone {
  border: 1px dashed var(--blue-pencil);
  color: var(--blue-pencil);
  background: none;
}

.teeth button[aria-pressed="true"] { box-shadow: inset 0 5px #b45cff }

@media (width < 72rem) {
  .mishaps button { padding-inline: 0.5rem }
  .mishaps :global(svg) { display: none }
}

@media (width < 40rem) {
  fieldset, .teeth { flex: 1 1 100%; max-width: none }
  .teeth button { height: 2.5rem }
  .mishaps button { flex: 1 1 auto; padding-inline: 0.3rem; font-size: 0.85rem }
}

/* The theme would make all the teeth alike, so they take its colors for themselves. */
@media (forced-colors: active) {
  .teeth button, .teeth button:hover, .teeth button.loose {
    forced-color-adjust: none;
    border-color: ButtonText;
    outline-color: Highlight;
    color: ButtonText;
    background: ButtonFace;
  }

  .teeth button.loose {
    border: solid var(--red-pencil);
    border-width: 3px 3px 4px;
    text-decoration: underline 2px;
  }

  .teeth button.gone { border: 2px dashed var(--blue-pencil); text-decoration: none }
  .teeth button.touched { color: HighlightText; background: Highlight }
}
