.lift { flex: 1; white-space: nowrap; }
.stars, .stars span { display: flex; }
.stars :global(svg) { fill: currentColor; }
.spent { opacity: 0.22; }
