/* A reversed row stays scrolled to its right-hand end as the music grows. */
.stave {
  position: relative;
  display: flex;
  flex-direction: row-reverse;
  overflow-x: auto;
  scrollbar-width: none;
}

svg { flex: none; min-width: 100%; max-width: none; height: 60px }

p {
  position: absolute;
  inset: 0 0 0 1.5rem;
  width: fit-content;
  height: fit-content;
  margin: auto;
  padding: 0 0.75rem;
  font: italic 0.95rem/1.35 var(--font-heading);
  text-align: center;
  background: var(--paper);
}

text { font: 700 21px "Times New Roman", serif; fill: var(--graphite) }
.rule { stroke: #b5b0aa }

.note {
  color: var(--graphite);
  fill: none;
  stroke: currentColor;
  stroke-width: 1.3;
  stroke-linejoin: round;
}

.sour { color: var(--red-pencil) }
.whistle { color: var(--blue-pencil) }
.head { fill: currentColor }
.held { fill: var(--paper); stroke-width: 1.8 }

@media (width < 26rem) {
  p { padding: 0 0.3rem; font-size: 0.8rem }
}

/* A sour note is heavier as well as red. */
@media (forced-colors: active) {
  .rule { stroke: var(--graphite) }
  .note { stroke-width: 1.5 }
  .sour { stroke-width: 2.6 }
}
