.form { font-family: var(--font-words); }
.prefix { color: var(--muted-foreground); font-weight: 400; }
