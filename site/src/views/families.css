.families { display: flex; flex-wrap: wrap; justify-content: space-between; gap: 1rem 2rem; }
ul { display: flex; flex-wrap: wrap; gap: 0.3rem; margin: 0.5rem 0 0; padding: 0; list-style: none; }
li { margin: 0; padding: 0.5rem; border-radius: 10px; background: var(--panel); font-size: 1.6rem; }
