.navigation { align-items: center; display: flex; flex-wrap: wrap; gap: 0.75rem 1.5rem; justify-content: space-between; margin-bottom: 1.25rem; }
.navigation :global([role="tablist"]) { flex: 1; margin: 0; max-width: 100%; min-width: min(100%, 28rem); }
small { color: var(--muted-foreground); }
.sides { align-items: center; color: var(--muted-foreground); display: flex; font-weight: 400; gap: 0.6rem; }
.sides select { color: var(--foreground); width: auto; }
