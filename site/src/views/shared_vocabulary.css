.vocabulary, h2 { outline: none; }
footer { display: flex; justify-content: end; }

.figures {
  background: color-mix(in oklab, var(--success-mark) calc(var(--share) * 0.2), var(--secondary));
  border-radius: 0.6rem;
  display: grid;
  justify-items: start;
  width: 6.75rem;
  padding: 0.25rem 0.5rem;
}

.figures b { font-size: 1.15rem; font-variant-numeric: tabular-nums; }
.figures button { font-size: 0.82rem; min-height: 1.5rem; white-space: nowrap; }
b { overflow-wrap: anywhere; }
