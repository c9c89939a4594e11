.pencil > button { flex: 1; touch-action: manipulation; }

/* One click too many then reaches the row, which gives the focus back to the board. */
.pencil > button:disabled { pointer-events: none; }

/* Its own colors show that it's on, in a high-contrast theme too. */
.pencil > button[aria-pressed="true"] {
  border-color: transparent;
  color: var(--ink);
  background: var(--strike);
  forced-color-adjust: none;
}

/* app.css puts them beside the board on a short phone. */
@media (22.5rem <= width <= 46rem) and (max-height: 47.5rem) and (aspect-ratio > 12 / 23) {
  .pencil { flex-flow: column; justify-content: end; }
  .pencil > button { flex: 0 0 4rem; flex-direction: column; gap: 0.2rem; padding: 0; font-size: 0.85rem; }
}
