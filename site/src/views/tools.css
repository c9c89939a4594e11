.lift { flex: 1; white-space: nowrap; }
.stars, .stars span { display: flex; }
.stars :global(svg) { fill: currentColor; }
.spent { opacity: 0.22; }

/* The narrowest phones have no room for the other buttons beside it. */
@media (width < 22.5rem) {
  .lift { flex-basis: 100%; }
  .lift + button { flex: 1; }
}
