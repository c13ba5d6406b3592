h2 { font: 2rem / 1.2 var(--font-words); outline: none; overflow-wrap: anywhere; }
ul { list-style: none; margin: 0; padding: 0; }
li { margin: 0; }
small { color: var(--muted-foreground); font-size: 0.8rem; }
.members { display: flex; flex-wrap: wrap; gap: 0.15rem 1.1rem; }
.set-verdicts { margin: 0 -0.6rem; }
.ruled { align-items: center; border-radius: 0.6rem; display: flex; gap: 1rem; padding: 0.4rem 0.6rem; width: 100%; }
.ruled:hover { background: var(--secondary); }
.what { display: grid; flex: 1; font-size: 1.15rem; overflow-wrap: anywhere; text-align: start; }
footer { display: flex; justify-content: end; }
