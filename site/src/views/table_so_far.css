h3 { color: var(--muted-foreground); font-size: 0.75rem; font-weight: 500; margin: 0.8rem 0 0.35rem; }
.chips { display: flex; flex-wrap: wrap; gap: 0.3rem; }

.blank { border: 1.5px dashed var(--accent); border-radius: 0.75rem; color: var(--muted-foreground); padding: 1.5rem 1.25rem; text-align: center; }
.example { font: 1.25rem / 1.4 var(--font-words); margin: 0.9rem 0; }
.example b { color: var(--success); }

.tally {
  align-items: center;
  background: var(--card);
  border: 1px solid var(--border);
  border-radius: 0.5rem;
  display: inline-flex;
  font: 1.05rem var(--font-words);
  gap: 0.4rem;
  padding: 0.25rem 0.5rem;
  width: auto;
}

.tally:hover { border-color: var(--input); }
.tally b { color: var(--primary-text); font: 700 0.75rem var(--font-sans); }
.regular { background: var(--success-soft); border-color: color-mix(in oklab, var(--success) 30%, transparent); }
.regular b { color: var(--success); }
.in-view { border-color: var(--foreground); }

/* A count is drawn afresh when it changes, and so this shows where a verdict went. */
@media (prefers-reduced-motion: no-preference) {
  .tally b { animation: counted 0.7s ease-out; }
}

@keyframes counted { from { scale: 2.2; } }
