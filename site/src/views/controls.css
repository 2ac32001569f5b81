.transport { display: flex; gap: 0.4rem }
.play { min-width: 10rem }

.chapters { position: relative; display: flex }

.chapters button {
  display: block;
  flex: 1 1 auto;
  padding: 0.3rem 0 0.1rem;
  border-radius: 0;
  font-size: 0.7rem;
  letter-spacing: 0.08em;
  text-align: left;
  text-transform: uppercase;
  white-space: nowrap;
  color: var(--faint-pencil);
}

.chapters button:hover, .chapters [aria-current="step"] { color: var(--red-pencil) }
.bar { display: block; height: 7px; margin: 0 -1px 0.15rem 0; border: 1px solid var(--graphite) }
.bar span { display: block; height: 100%; background: currentColor }

/* They take no room. A sprinkle is a blue stroke on top of the bar, and a mishap is a red cross. */
.marks { position: relative; display: block }
.marks span { position: absolute; translate: -50% 0 }
.sprinkle { bottom: 0; height: 6px; border-left: 2px solid var(--blue-pencil); rotate: 15deg }

.mishap {
  --stroke: transparent 42%, var(--red-pencil) 44% 56%, transparent 58%;
  bottom: 0;
  width: 9px;
  height: 9px;
  background: linear-gradient(45deg, var(--stroke)), linear-gradient(-45deg, var(--stroke));
}

@media (width < 40rem) {
  .transport { flex: 1 1 100%; flex-wrap: wrap }
  .transport button { font-size: 0.85rem }
  .transport button:not(.icon) { padding-inline: 0.5rem }
  .play { flex: 1; min-width: 9.2rem }

  .chapters button {
    font: italic 3.1vw/1.6 var(--font-heading);
    letter-spacing: 0;
    text-transform: none;
  }
}

/* To share a row with the other two, the buttons that have names do without their icons. */
@media (22.5rem <= width < 26rem) {
  .transport { flex-wrap: nowrap }
  .transport button:not(.icon) { flex: 1 1 auto; padding-inline: 0.3rem }
  .transport button:not(.icon) :global(svg) { display: none }
  .play { width: 7.8rem; min-width: 7.8rem }
}

/* The theme would box in each chapter, fill the current one, and wipe the marks and the bar. */
@media (forced-colors: active) {
  .chapters button { forced-color-adjust: auto; border: 0; background: none }
  .chapters [aria-current="step"] { text-decoration: underline 2px; text-underline-offset: 2px }
  .marks span, .bar span { forced-color-adjust: none }
  .bar span { background: var(--graphite) }
  .sprinkle { height: 13px } /* It stands above a cross at the same moment. */
  .mishap { --stroke: transparent 39%, var(--red-pencil) 41% 59%, transparent 61% }
}
