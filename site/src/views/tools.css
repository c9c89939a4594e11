/* It's never narrower than its label and stars, and takes whatever room is spare. If there's none
   for the other buttons beside it, they go below together, and fill their own row. */
.lift { flex: 1000 0 auto; padding-inline: 0.5rem; white-space: nowrap; }
.others, .book { flex: 1 0 auto; }

.stars, .stars span { display: flex; }
.stars :global(svg) { fill: currentColor; }
.spent { opacity: 0.22; }
