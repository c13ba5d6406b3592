h2 { font: 2rem / 1.2 var(--font-words); }
.witnesses { list-style: none; margin: 0 -0.6rem; max-height: 50dvh; overflow-y: auto; padding: 0; }
.witnesses li { margin: 0; }
.witness { align-items: center; border-radius: 0.6rem; display: flex; gap: 1rem; padding: 0.4rem 0.6rem; width: 100%; }
.witness:hover { background: var(--secondary); }
.what { display: grid; flex: 1; font-size: 1.15rem; text-align: start; }
.what small { color: var(--muted-foreground); font-size: 0.8rem; }
.sounds { display: flex; font: 1.1rem / 1.25 var(--font-words); }
.sounds > span { border-radius: 0.4rem; display: grid; min-width: 2rem; padding: 0.15rem 0.2rem; text-align: center; }
.marked { background: var(--success-soft); color: var(--success); font-weight: 700; }
footer { display: flex; justify-content: end; }
