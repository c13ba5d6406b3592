.implied { align-items: center; display: flex; flex-wrap: wrap; gap: 0.5rem 1rem; justify-content: space-between; margin: 1rem 0.5rem 0; }
small { color: var(--muted-foreground); display: block; }
