.band { display: grid; grid-template-columns: auto 3.25rem auto minmax(0, 1fr) auto; align-items: center; gap: 0.375rem; margin-bottom: 0.375rem; }
