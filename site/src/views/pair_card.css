.pair {
  background: var(--card);
  border: 1px solid var(--border);
  border-radius: 1.1rem;
  box-shadow: 0 1px 2px #0000000d, 0 12px 32px -18px #1b235544;
  container-type: inline-size;
  display: grid;
  gap: 0.75rem;
  grid-template-columns: minmax(0, 1fr);
  outline: none;
  padding: clamp(0.9rem, 3vw, 1.5rem);
}

header { align-items: start; display: flex; gap: 1rem; justify-content: space-between; }
h2 { font: 2rem / 1.2 var(--font-words); overflow-wrap: anywhere; }
.kind { font-size: 0.75rem; font-weight: 600; letter-spacing: 0.06em; text-transform: uppercase; }
.kind:not(.danger) { color: var(--muted-foreground); }

.fit {
  background:
    radial-gradient(closest-side, var(--card) 82%, transparent 84%),
    conic-gradient(var(--primary-text) var(--fit), var(--secondary) 0);
  border-radius: 50%;
  display: grid;
  flex: none;
  height: 4rem;
  line-height: 1;
  place-content: center;
  text-align: center;
  width: 4rem;
}

.fit b { font-size: 1.25rem; }

/* There's always room for two remarks, so that the buttons stay put from one pair to the next. */
.notes { align-content: center; display: grid; justify-items: center; min-height: 3.25rem; text-align: center; }
.remarks { list-style: none; margin: 0; padding: 0; }
.remarks li { margin: 0; }

.chain { display: flex; flex-wrap: wrap; gap: 0 0.4em; justify-content: center; list-style: none; margin: 0; padding: 0; }
.chain li { margin: 0; overflow-wrap: anywhere; }
.chain small { color: var(--muted-foreground); }

.verdicts { display: grid; gap: 0.5rem; grid-template-columns: 1fr 1fr 1fr auto; }
.verdicts button { font-size: 1rem; min-height: 3rem; }

.verdict { background: var(--soft); border: 1px solid color-mix(in oklab, var(--tone) 40%, transparent); color: var(--tone); font-weight: 600; }
.verdict:hover { border-color: var(--tone); }
.verdict[aria-pressed="true"] { box-shadow: inset 0 0 0 2px var(--tone); }
.related { --tone: var(--success); --soft: var(--success-soft); }
.borrowed { --tone: var(--warning); --soft: var(--warning-soft); }
.unrelated { --tone: var(--foreground); --soft: var(--secondary); }

kbd { background: none; border-color: currentColor; box-shadow: none; color: inherit; opacity: 0.7; text-transform: uppercase; }
@media (hover: none) { kbd { display: none; } }
@container (max-width: 35rem) { kbd { display: none; } }

@container (max-width: 28rem) {
  h2 { font-size: 1.6rem; }
  .notes { min-height: 2.6rem; }
  .verdicts { gap: 0.35rem; }
  .verdicts button { flex-direction: column; font-size: 0.85rem; gap: 0.15rem; height: auto; padding: 0.5rem; }
}

.hint { color: var(--muted-foreground); font-size: 0.78rem; margin-top: -0.5rem; text-align: center; }
.hint button { font-size: inherit; }
