.pad-form { display: grid; grid-template-columns: 1fr 6.5rem auto; align-items: center; gap: 0.25rem; outline: none; }
.add { grid-column: 1 / -1; }
