.picker { display: flex; flex-direction: column; gap: 0.5rem; }
header { display: flex; align-items: center; }
hgroup { flex: 1; display: block; min-width: 0; text-align: center; }
h2 { margin: 0; font-size: 1.3rem; }

.verdict { margin: 0; color: var(--haze); font-size: 0.88rem; }
.verdict.plausible { color: #8fe3b4; }
.verdict.unlisted { color: #ffb36b; }
.verdict.wrong_feet { color: #ff9aa5; }

.reels {
  --row: 2.2rem;
  flex: 1;
  display: flex;
  align-items: center;
  justify-content: center;
  gap: 0.4rem;
  min-height: calc(var(--rows) * var(--row) + 8px);
}

.reel {
  flex: 0 1 4rem;
  display: grid;
  grid-auto-rows: var(--row);
  padding: 3px;
  border: 1px solid transparent;
  border-radius: 12px;
  background: var(--night);
  forced-color-adjust: none;
}

.reel.has-cursor { border-color: var(--gold); }

.reel button {
  --glyph-body: #d9cffa;
  display: grid;
  place-content: center;
  min-height: 0;
  border-radius: 8px;
  font-size: 1.6rem;
  cursor: pointer;
  touch-action: manipulation;
}

@media (hover: hover) {
  .reel button:hover { background: var(--edge); }
}

.reel button[aria-pressed="true"] {
  --glyph-body: #5733c9;
  --glyph-feet: var(--ink);
  background: var(--paper);
}

.striking { border-color: var(--strike); }
.striking .reel.has-cursor { border-color: var(--strike); }
.struck { position: relative; }
.struck :global(svg) { opacity: 0.5; }

.struck::after {
  content: "";
  position: absolute;
  inset: calc(50% - 1px) calc(50% - 0.55em);
  border-radius: 1px;
  background: var(--strike);
  rotate: -30deg;
}

/* At these widths, app.css reserves the picker's height as --picker. Keep the two in step. */
@media (max-width: 46rem) {
  .picker { gap: 0.25rem; padding: 0.4rem 0.5rem 0.5rem; }
  h2 { font-size: 1.05rem; }
  .reels { --row: 2.05rem; }
  .reel button { font-size: 1.45rem; }
}

/* On a phone, a square's letters run on into a second column after four, so --picker is less. */
@media (max-width: 46rem) and (max-height: 60rem) {
  .picker { gap: 0.15rem; padding: 0.25rem 0.25rem 0.3rem; }
  h2, .verdict { line-height: 1.25; }
  .reels { gap: 0.3rem; min-height: calc(min(var(--rows), 4) * var(--row) + 4px); }
  .reel button { min-width: 0; }

  .reel {
    flex-basis: 4.5rem;
    grid: repeat(min(var(--letters), 4), var(--row)) / auto-flow 1fr;
    padding: 1px;
    border-color: var(--edge);
  }
}
