nav { display: flex; gap: 0.3rem; }
a { color: var(--haze); text-decoration: none; }
a:hover { background: var(--panel); }

.step { flex: 0 0 1.75rem; display: grid; place-content: center; border-radius: 10px; }
span.step { opacity: 0.2; }

.day {
  position: relative;
  flex: 1;
  display: grid;
  justify-items: center;
  gap: 0.2rem;
  min-width: 0;
  padding: 0.5rem 0 0.3rem;
  border: 1px solid transparent;
  border-radius: 12px;
  font-size: 1.35rem;
}

.day[aria-current] { --glyph-body: #d9cffa; border-color: var(--spell); background: var(--panel); }
small { color: inherit; font-size: 0.75rem; white-space: nowrap; }
.today small { color: var(--gold); }

.tick {
  position: absolute;
  top: -0.35rem;
  right: -0.1rem;
  display: flex;
  padding: 0.15rem;
  border-radius: 50%;
  color: var(--ink);
  background: #8fe3b4;
  font-size: 0.65rem;
}

@media (max-width: 56rem) {
  .part { display: none; }
}

/* At these widths, app.css counts the strip's height in --above-board. */
@media (max-width: 46rem) {
  nav { gap: 0; margin-inline: -0.5rem; }
  .step { flex-basis: 1.5rem; }
  .day { font-size: 0.85rem; }
  small { font-size: 0.66rem; }
}

@media (max-width: 46rem) and (max-height: 60rem) {
  .day { gap: 0; padding: 0.4rem 0 0.2rem; }
}
