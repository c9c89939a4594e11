.page {
  display: grid;
  grid-template-columns: minmax(0, 1fr);
  gap: 1.25rem;
  max-width: 64rem;
  margin: 0 auto;
  padding: 1.5rem 1.5rem 3rem;
  color: inherit;
  background: none;
}

/* The wait is mostly too short to mention. */
.waiting { margin-top: 30vh; color: var(--haze); text-align: center; animation: unseen 0.7s; }
@keyframes unseen { from, to { opacity: 0; } }

header { display: flex; align-items: center; gap: 0.5rem; }
h1 { flex: 1; margin: 0; font-size: min((100vw - 23rem) / 14, 2.6rem); }
header .ghost { color: var(--haze); }

main {
  display: grid;
  grid-template-columns: minmax(0, 1.15fr) minmax(0, 1fr);
  grid-template-rows: auto 1fr;
  gap: 0.75rem 2rem;
}

.stage { grid-area: 1 / 1 / span 2; }
.desk { display: grid; grid-template-rows: 1fr; gap: 0.75rem; }

@media (max-width: 46rem) {
  .page { gap: 0.7rem; max-width: 32rem; padding: 0.6rem 0.75rem 2rem; }
  main { grid-template-columns: minmax(0, 1fr); gap: 0.6rem; }
  header { gap: 0; }
  h1 { font-size: min((100vw - 8rem) / 14, 1.6rem); }
  .label { display: none; }

  /* The board leaves room for the picker on the same screen. */
  .stage {
    --reserved: 28rem;
    grid-area: auto;
    justify-self: center;
    width: min(100%, max(17rem, 100svh - var(--reserved)));
  }
}

/* A phone has everything down to Strike and Undo on its first screen, even with a long remark. */
@media (max-width: 46rem) and (max-height: 60rem) {
  .page { gap: 0.25rem; padding-top: 0.25rem; }
  main, .desk { gap: 0.4rem; }
  main { margin-bottom: 0.5rem; }
  .stage { --reserved: 26.125rem; }
}

/* On a short phone, the board can be larger with Strike, Undo and Redo beside it. */
@media (22.5rem <= width <= 46rem) and (max-height: 47.5rem) and (aspect-ratio > 12 / 23) {
  main { grid-template-columns: minmax(17rem, 1fr) minmax(0, 3.6rem); }
  main > :global(*), .stage, .desk > :global(*) { grid-column: 1 / -1; }
  .stage { --reserved: 23rem; }
  .desk { display: contents; }
  .desk > :global(.pencil) { grid-area: 2 / 2; }
  main:has(:global(.pencil)) > .stage { grid-area: 2 / 1; }
}
