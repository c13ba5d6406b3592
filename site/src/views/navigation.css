.navigation { align-items: center; display: flex; flex-wrap: wrap; gap: 0.75rem 1.5rem; justify-content: space-between; margin-bottom: 1.25rem; }
.navigation :global([role="tablist"]) { flex: 1; margin: 0; max-width: 100%; min-width: min(100%, 28rem); }
small { color: var(--muted-foreground); }
.sides { align-items: center; color: var(--muted-foreground); display: flex; font-weight: 400; gap: 0.6rem; }
.sides select { color: var(--foreground); width: auto; }

@media (max-width: 40rem) {
  .navigation { gap: 0.5rem 0.25rem; margin-bottom: 0.75rem; }
  .navigation :global([role="tablist"]) { gap: 0; justify-content: space-between; }
  .navigation :global([role="tab"]) { flex-direction: column; font-size: 0.82rem; gap: 0; height: auto; line-height: 1.25; padding-block: 0.3rem; }
  .sides { flex: 1; }
  .sides select { flex: 1; min-width: 0; }
}
