.page {
  display: grid;
  grid-template-columns: minmax(0, 1fr);
  gap: 1.25rem;
  max-width: 64rem;
  margin: 0 auto;
  padding: 1.5rem 1.5rem 3rem;
  color: inherit;
  background: none;
}

/* The wait is mostly too short to mention. */
.waiting { margin-top: 30vh; color: var(--haze); text-align: center; animation: unseen 0.7s; }
@keyframes unseen { from, to { opacity: 0; } }

/* The title is about 14em wide, and gets the width that the margins and the two buttons leave. */
header { display: flex; align-items: center; gap: 0.5rem; }
h1 { flex: 1; margin: 0; font-size: min((100vw - 23rem) / 14, 2.6rem); }
header .ghost { color: var(--haze); }

main {
  display: grid;
  grid-template-columns: minmax(0, 1.15fr) minmax(0, 1fr);
  grid-template-rows: auto 1fr;
  gap: 0.75rem 2rem;
}

.stage { grid-area: 1 / 1 / span 2; }
.desk { display: grid; grid-template-rows: 1fr; gap: 0.75rem; }

@media (max-width: 46rem) {
  .page { gap: 0.7rem; max-width: 32rem; padding: 0.6rem 0.75rem 2rem; }
  main { grid-template-columns: minmax(0, 1fr); gap: 0.6rem; }
  header { gap: 0; }
  h1 { font-size: min((100vw - 8rem) / 14, 1.6rem); }
  .label { display: none; }

  /* The board gets the height that the other parts leave, but is never under 17rem across. These
     are those parts' heights on a Sunday, with their gaps, to about a pixel. They're measured and
     don't follow by themselves, so if you change a part's height, change its number here too. */
  .stage {
    --above-board: 8.75rem; /* The week's strip and the apprentice. The masthead may scroll off. */
    --picker: 19.25rem; /* Its heading and seven rows of letters. */
    --pencil: 0rem; /* Strike, Undo and Redo may be off the screen. */
    --spare: 0rem;
    --reserved: calc(var(--above-board) + var(--picker) + var(--pencil) + var(--spare));
    grid-area: auto;
    justify-self: center;
    width: min(100%, max(17rem, 100svh - var(--reserved)));
  }
}

/* A phone has everything down to Strike and Undo on its first screen, even with a long remark.
   app.tests checks that, so it fails if a part outgrows its number by more than what's spare. */
@media (max-width: 46rem) and (max-height: 60rem) {
  .page { gap: 0.25rem; padding-top: 0.25rem; }
  main, .desk { gap: 0.4rem; }
  main { margin-bottom: 0.5rem; }

  .stage {
    --above-board: 9.625rem; /* The masthead, the week's strip and the apprentice. */
    --picker: 12.125rem; /* Its heading and four rows of letters. */
    --pencil: 3.125rem; /* The row of Strike, Undo and Redo. */
    --spare: 1.25rem; /* One more line of a remark. */
  }
}

/* On a short phone, the board can be larger with Strike, Undo and Redo beside it. It's then 88
   pixels narrower than the window, for the page's padding and their column. With them below, it's
   418 pixels shorter than the window, which is the sum of the four heights above. So beside is
   better while the window is less than 418 - 88 = 330 pixels taller than it's wide.

   The query approximates that by the narrowest and the widest phone. One breaks even at 360 by 690,
   which is 12 / 23, and the other at 430 by 760, which is 47.5rem. If the sum changes, work both
   out again. Below 360 wide, there's no room for the column. */
@media (22.5rem <= width <= 46rem) and (max-height: 47.5rem) and (aspect-ratio > 12 / 23) {
  main { grid-template-columns: minmax(17rem, 1fr) minmax(0, 3.6rem); }
  main > :global(*), .stage, .desk > :global(*) { grid-column: 1 / -1; }
  main:has(:global(.pencil)) > .stage { grid-area: 2 / 1; }
  .stage { --pencil: 0rem; }
  .desk { display: contents; }
  .desk > :global(.pencil) { grid-area: 2 / 2; flex-flow: column; justify-content: end; }

  .desk > :global(.pencil > button) {
    flex: 0 0 4rem;
    flex-direction: column;
    gap: 0.2rem;
    padding: 0;
    font-size: 0.85rem;
  }
}
