.board {
  display: grid;
  grid-template: repeat(var(--side), minmax(0, 1fr)) / repeat(var(--side), minmax(0, 1fr));
  gap: 4px;
  aspect-ratio: 1;
  padding: 10px;
  border: 1px solid var(--edge);
  border-radius: 18px;
  background: #110d24;
  box-shadow: 0 20px 60px -20px #8b6be866;

  /* A high-contrast theme would replace the paper, and not the ink. */
  forced-color-adjust: none;
}

/* A square is 25 units tall, and its letter stands 22 units from the top. The hem leaves room for
   the round ends of the strokes, or one that stops short would look like one that goes on. */
.square {
  --hem: calc((21.3 - var(--showing)) * 4%);
  --number-size: clamp(0.55rem, 1.4vw, 0.75rem);
  position: relative;
  min-width: 0;
  min-height: 0;
  height: auto;
  padding: 0;
  overflow: hidden;
  border-radius: 8px;
  background: var(--paper);
  touch-action: manipulation;
  transition: background-color 0.12s;
}

.square.in-word { background: #ffe9ae; }
.square.has-cursor { background: var(--gold); outline: 3px solid white; outline-offset: -1px; }
.striking { border-color: var(--strike); box-shadow: 0 0 0 1px var(--strike); }
.striking .has-cursor { background: #ffc2cd; outline-color: var(--strike); }

small {
  position: absolute;
  top: 3%;
  left: 5%;
  color: #4b3d78;
  font-size: var(--number-size);
  font-weight: 600;
  line-height: 1;
}

/* The small letters fill the mist below the number. */
.unstruck {
  position: absolute;
  inset: calc(3% + var(--number-size)) 0 calc(100% - var(--hem) + 1px);
  container-type: size;
  display: grid;
  grid-template-columns: repeat(var(--columns), auto);
  place-content: center;
  color: #35217f;
}

/* From the waist up there's only one, and no room there. In the middle it would join an I's stem. */
.unstruck.in-corner { top: 1px; right: 12%; justify-content: end; }

.unstruck b {
  width: 0.95em;
  font-size: min(29cqw, 1.05rem, 100cqw / var(--columns), 100cqh / var(--rows) / 0.85);
  font-weight: 700;
  line-height: 0.85;
  text-align: center;
}

svg {
  position: absolute;
  inset: 0;
  width: 100%;
  height: 100%;
  fill: none;
  stroke-width: 170;
  stroke-linecap: round;
}

.entry { stroke: #5733c9; animation: grow 0.25s ease-out; }
.unlisted .entry { stroke: #b4530a; }
.wrong-feet .entry { stroke: var(--wrong); animation: topple 0.4s ease-out; rotate: 9deg; }

.scraps {
  stroke: var(--ink);
  clip-path: inset(var(--hem) 0 0);
  transition: clip-path 0.9s ease-out;
}

.mist {
  position: absolute;
  inset: 0 0 auto;
  height: var(--hem);
  border-bottom: 1px solid #8b6be8aa;
  background: linear-gradient(#8b6be812, #8b6be82a 55%, #8b6be877);
  transition: height 0.9s ease-out;
}

.lifted .mist {
  border-bottom: 2px solid #0f9c93;
  background: linear-gradient(#2cc9be12, #2cc9be33 55%, #2cc9be88);
}

/* Two sparks drift up from the edge of the spell. */
.mist::before, .mist::after {
  content: "";
  position: absolute;
  bottom: 3%;
  left: 10%;
  width: 11%;
  aspect-ratio: 1;
  background: white;
  clip-path: polygon(50% 0, 60% 40%, 100% 50%, 60% 60%, 50% 100%, 40% 60%, 0 50%, 40% 40%);
  opacity: 0;
  animation: spark 6s calc(var(--diagonal) * -1.3s) ease-out infinite;
}

.mist::after { left: 80%; width: 8%; animation-duration: 7.7s; }

@keyframes spark {
  15% { opacity: 0.95; }
  60%, 100% { opacity: 0; transform: translateY(-300%) rotate(90deg); }
}

/* The spell breaks in a wave from the top left corner. */
.solved .square {
  --wave: calc(var(--diagonal) * 90ms);
  background: var(--paper);
  outline-color: transparent;
  animation: hop 0.6s var(--wave) ease-in-out;
}

.solved .square:focus-visible { outline-color: var(--gold); }
.solved .mist { top: -2px; height: 0; overflow: hidden; transition-delay: var(--wave); }
.solved .entry { stroke: var(--ink); transition: stroke 0.6s var(--wave); }
.solved { box-shadow: 0 0 70px -10px #ffcf5c66; transition: box-shadow 1.5s; }

@keyframes grow { from { clip-path: inset(var(--hem) 0 0); } to { clip-path: inset(0); } }
@keyframes topple { from { rotate: 0deg; } 40% { rotate: -7deg; } }
@keyframes hop { 40% { translate: 0 -12%; } }
