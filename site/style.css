@import "stet/look";

@palette { color: #7c5ce0 }

:root {
  color-scheme: dark;
  --radius: 12px;
  --font-size: 16px;
  --font-heading: "Iowan Old Style", "Palatino Linotype", Palatino, Georgia, serif;

  --night: #1a1433;
  --panel: #261e49;
  --edge: #443878;
  --paper: #fbf3df;
  --ink: #211936;
  --spell: #8b6be8;
  --haze: #bfb2ea;
  --gold: #ffcf5c;
  --wrong: #c22b3d;
  --strike: #ff8fa3;
}

body {
  min-height: 100dvh;
  color: var(--paper);
  background: radial-gradient(70rem 36rem at 50% -6rem, #382a72, transparent) no-repeat var(--night);
}

/* A row of the game's main buttons. */
.actions { display: flex; flex-wrap: wrap; justify-content: center; gap: 0.5rem; }

.actions > :is(button, a) {
  min-width: 2.75rem;
  min-height: 2.75rem;
  border-color: var(--edge);
  background: var(--panel);
}

.actions > .gold { border-color: transparent; color: var(--ink); background: var(--gold); font-weight: 600; }
.actions > :is(button:enabled, a):hover { filter: brightness(1.07); }

dialog { border-color: var(--edge); color: var(--paper); background: var(--panel); }

input[type="search"] { background-color: var(--night); }

.panel {
  padding: 0.75rem;
  border: 1px solid var(--edge);
  border-radius: 18px;
  background: var(--panel);
}

/* The small heading over a panel. */
.caption {
  margin: 0;
  color: var(--haze);
  font: 600 0.78rem var(--font-sans);
  letter-spacing: 0.09em;
  text-transform: uppercase;
}

@media (prefers-reduced-motion: reduce) {
  *, ::before, ::after { animation: none !important; transition: none !important; }
}
