.shift-form { display: grid; grid-template-columns: 1fr 6.5rem; align-items: center; }
