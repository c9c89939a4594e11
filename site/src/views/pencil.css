/* On a phone, app.css reserves this row's height as --pencil, or puts it beside the board. */
.pencil > button { flex: 1; touch-action: manipulation; }

/* One click too many then reaches the row, which gives the focus back to the board. */
.pencil > button:disabled { pointer-events: none; }

/* Its own colors show that it's on, in a high-contrast theme too. */
.pencil > button[aria-pressed="true"] {
  border-color: transparent;
  color: var(--ink);
  background: var(--strike);
  forced-color-adjust: none;
}
