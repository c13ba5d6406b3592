.form { font-family: var(--font-words); }
.prefix { color: var(--muted-foreground); font-weight: 400; }
.pieces { align-items: baseline; display: inline-flex; font-size: 1.1rem; gap: 2px; }
.sound { background: var(--secondary); border-radius: 0.3rem; min-width: 1.35rem; padding: 0 0.25rem; text-align: center; }
