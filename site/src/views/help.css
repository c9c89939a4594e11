figure { display: flex; align-items: center; gap: 1rem; margin: 0; }

figure div {
  display: grid;
  gap: 0.4rem;
  padding: 0.6rem 0.8rem;
  border-radius: 12px;
  background: var(--night);
  font-size: 1.7rem;
}

figcaption, .keys { margin: 0; color: var(--haze); font-size: 0.92rem; }
ul { display: grid; gap: 0.4rem; margin: 0; padding-left: 1.1rem; }
strong { color: var(--gold); }
