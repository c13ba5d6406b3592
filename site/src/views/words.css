.languages { display: grid; gap: 1rem; grid-template-columns: repeat(auto-fit, minmax(min(18rem, 100%), 1fr)); }
.language { align-items: center; display: flex; gap: 1rem; justify-content: space-between; }
h2 { font: 1.5rem / 1.2 var(--font-words); overflow-wrap: anywhere; }
small { color: var(--muted-foreground); }
