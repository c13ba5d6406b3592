.unreadable { display: grid; gap: 0.6rem; margin-bottom: 1rem; }
ul { display: grid; gap: 0.4rem; list-style: none; margin: 0; padding: 0; }
