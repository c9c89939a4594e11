.tools { display: flex; flex-wrap: wrap; gap: 0.5rem; }
.tools button { min-width: 2.75rem; min-height: 2.75rem; }
.lift { flex: 1; white-space: nowrap; }
.stars, .stars span { display: flex; }
.stars :global(svg) { fill: currentColor; }
.spent { opacity: 0.22; }
