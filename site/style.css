@import "stet/look";

/* The indigo is that of ndop, the resist-dyed cloth of Cameroon's Grassfields. */
@palette { color: #34409c; gray: warm }

:root {
  /* The first of these are the fonts that linguists have for phonetic letters and tone marks. */
  --font-words: "Charis SIL", "Charis", "Gentium Plus", "Noto Serif", Cambria, "Times New Roman", serif;
  --paper: light-dark(#f8f5ee, #13110e);
}

html, body { background: var(--paper); }
h1, h2, h3, p { margin: 0; }
main { margin: 0 auto; max-width: 90rem; padding: 1.25rem 1.5rem 3rem; }

.panel h2 { font-size: 0.95rem; margin-bottom: 0.5rem; }
.panel h2 small { display: inline-block; color: var(--muted-foreground); font-weight: 400; }

.sheet { --row-background: var(--card); background: var(--card); border: 1px solid var(--border); border-radius: 1.1rem; padding: 1.25rem; }
.large { font: 1.15rem var(--font-words); }

.notice { border-radius: 1.1rem; display: grid; gap: 0.75rem; justify-items: center; padding: 4rem 2rem; text-align: center; }
.notice h2 { font: 2rem / 1.2 var(--font-words); }
.notice > svg { color: var(--primary-text); height: 2.5rem; width: 2.5rem; }

dialog.roomy { width: min(46rem, 100vw - 2rem); max-width: none; }

@media (max-width: 40rem) {
  main { padding: 0.75rem 0.75rem 2rem; }
  .sheet { padding: 0.9rem; }
}
