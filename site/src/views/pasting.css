textarea { font: 1.05rem / 1.45 var(--font-words); height: 11rem; max-height: none; tab-size: 9rem; width: 100%; }
ul { list-style: none; margin: 0; padding: 0; }
ul:empty { display: none; }
.previews li { align-items: center; display: flex; flex-wrap: wrap; gap: 0.4rem 1.25rem; margin: 0.4rem 0; }
.language { display: grid; line-height: 1.25; width: 8.5rem; }
.problems { font-size: 0.85rem; }
