svg {
  flex: none;
  width: 0.76em;
  height: 1em;
  fill: none;
  stroke-width: 210;
  stroke-linecap: round;
}

.body { stroke: var(--glyph-body, #9f8ddd); }
.feet { stroke: var(--glyph-feet, var(--gold)); stroke-width: 240; }
.lettering { display: flex; gap: 0.09em; }
.space { flex: none; width: 0.3em; }

/* A high-contrast theme replaces backgrounds and not strokes, so the letters bring their own. */
@media (forced-colors: active) {
  .lettering { width: fit-content; forced-color-adjust: none; background: var(--night); }
}
