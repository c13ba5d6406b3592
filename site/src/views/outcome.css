.outcome { border-inline-start: 3px solid var(--accent); margin: 1.25rem 0.5rem 0; padding-inline-start: 1rem; }
b { font-size: 1.1rem; }
ul { color: var(--muted-foreground); list-style: none; margin: 0.15rem 0 0; padding: 0; }
li { display: inline-block; margin: 0 0.3em 0 0; }
