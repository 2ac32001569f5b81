.gauge {
  position: absolute;
  top: 1.1rem;
  right: 1.5rem;
  display: flex;
  gap: 0.5rem;
  align-items: center;
  width: 15.5em;
  padding: 0.6em 0.4em 0.6em 0.6em;
  font: italic 0.9rem/1.35 var(--font-heading);
  white-space: nowrap;
  background: var(--paper);
  box-shadow: 0 2px 8px #0005;
  pointer-events: none;
}

svg { flex: none; width: 6em; fill: none; stroke: var(--graphite); stroke-linejoin: round }
.upright { stroke: #a09ca0; stroke-dasharray: 3 3 }
.tooth { fill: white; stroke: var(--red-pencil); stroke-width: 1.8 }
.gum { stroke: #f59aa8; stroke-width: 7; stroke-linecap: round }

h2 { margin: 0 0 0.25em; border-bottom: 1px solid; font: inherit; font-weight: 700 }
p { margin: 0 }

b {
  display: inline-block;
  min-width: 3.1em;
  margin-right: 0.1em;
  font: 600 0.85em var(--font-sans);
  text-align: right;
  color: var(--red-pencil);
}

@media (width < 56rem), (height < 36rem) {
  .gauge { top: 0.75rem; right: 0.75rem; font-size: 0.72rem }
}

@media (width < 24rem) {
  .gauge { width: 9.5em }
  svg { display: none }
}

@media (forced-colors: active) {
  svg { stroke-width: 1.6 }
  .upright, .gum { stroke: var(--graphite) }
  .tooth { fill: var(--paper) }
}
