.pencil > button { flex: 1; touch-action: manipulation; }

/* Its own colors show that it's on, in a high-contrast theme too. */
.pencil > button[aria-pressed="true"] {
  border-color: transparent;
  color: var(--ink);
  background: var(--strike);
  forced-color-adjust: none;
}
