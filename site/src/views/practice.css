h3 { font-size: 0.95rem; }
.mistakes { list-style: none; margin: 0; max-height: 11rem; overflow-y: auto; padding: 0; }
.laws { align-items: baseline; display: grid; grid-template-columns: 2rem 1fr; }
.laws div { display: flex; flex-wrap: wrap; gap: 0.3rem; }
abbr { color: var(--muted-foreground); font-size: 0.75rem; text-decoration: none; }
.law { border: 1px dashed var(--input); border-radius: 0.5rem; color: var(--muted-foreground); font: 1.05rem var(--font-words); min-width: 2.25rem; padding: 0.2rem 0.5rem; text-align: center; }
.found { background: var(--success-soft); border: 1px solid transparent; color: var(--foreground); }
footer { align-items: center; display: flex; gap: 1rem; justify-content: space-between; }
