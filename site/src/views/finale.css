.finale { display: grid; align-content: space-between; gap: 1.25rem; padding: 1.25rem 1rem; text-align: center; }
hgroup { display: block; }
h2 { margin: 0; color: var(--gold); font-size: 1.9rem; }
p { margin: 0.25rem 0 0; color: var(--haze); }

ul {
  display: flex;
  flex-wrap: wrap;
  justify-content: center;
  gap: 0.9rem 1.3rem;
  margin: 0;
  padding: 0;
  list-style: none;
  font-size: 1.5rem;
}

footer { --panel: var(--night); }
li { margin: 0; animation: appear 0.6s calc(0.3s + var(--order) * 90ms) ease-out backwards; }

@keyframes appear { from { clip-path: inset(80% 0 0); } to { clip-path: inset(0); } }
