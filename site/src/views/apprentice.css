.apprentice { display: flex; align-items: center; gap: 0.9rem; }
svg { flex: none; width: 5.6rem; overflow: visible; }

.remark {
  position: relative;
  flex: 1;
  margin: 0;
  padding: 0.7rem 0.95rem;
  border-radius: 14px;
  color: var(--ink);
  background: var(--paper);
  font: 1.06rem / 1.3 var(--font-heading);
}

.remark::before {
  content: "";
  position: absolute;
  top: calc(50% - 8px);
  right: calc(100% - 1px);
  border: 8px solid transparent;
  border-right-color: var(--paper);
}

.socks { stroke: var(--paper); stroke-width: 6; }
.stripes { stroke: #e2576a; stroke-width: 6; stroke-dasharray: 3; }
.boots, .star { fill: var(--gold); }

.vanished > * {
  fill: transparent;
  stroke: #9f8dddaa;
  stroke-width: 1.3;
  stroke-dasharray: 2 3;
  transition: fill 1s 0.6s, stroke 1s 0.6s;
}

.face { opacity: 0; transition: opacity 1s 0.6s; }
.face path { fill: none; stroke: var(--ink); stroke-width: 2.2; stroke-linecap: round; }
.face circle { fill: #ec8d7c; }
.restored .robe { fill: #7554d8; stroke: transparent; }
.restored .head { fill: #f0bf98; stroke: transparent; }
.restored .face { opacity: 1; }

.hat { animation: hover 3s ease-in-out infinite alternate; }
.restored .hat { animation: none; }
.wand { transform-origin: 78px 76px; }
.casting .wand { animation: flick 0.4s ease-in-out 2; }

@keyframes hover { to { translate: 0 -3px; } }
@keyframes flick { 50% { rotate: -50deg; } }

/* At these widths, app.css counts the apprentice's height in --above-board. */
@media (max-width: 46rem) {
  .apprentice { min-height: 4.6rem; }
  svg { width: 3.5rem; }
  .remark { padding: 0.45rem 0.7rem; font-size: 0.92rem; }
}

@media (max-width: 46rem) and (max-height: 60rem) {
  .apprentice { min-height: 4rem; }
  svg { width: 3.1rem; }
  .remark { padding: 0.3rem 0.6rem; font-size: 0.88rem; line-height: 1.25; }
}
