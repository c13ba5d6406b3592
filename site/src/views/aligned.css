.aligned {
  --tile: 4.75rem;
  display: flex;
  gap: 0.5rem;
  justify-content: safe center;
  overflow-x: auto;
  padding: 0.25rem 0.25rem 0.75rem;
}

.column {
  display: grid;
  flex: 0 1 5.25rem;
  grid-template-rows: 1.5rem var(--tile) 3.75rem var(--tile);
  text-align: center;
}

.column > abbr, .column > small { color: var(--muted-foreground); font-size: 0.75rem; text-decoration: none; }

.words { flex: none; max-width: 6.5rem; padding-right: 0.5rem; text-align: right; }
.word { align-self: center; display: grid; grid-row: 2; justify-items: end; line-height: 1.25; }
.word button { align-items: center; display: flex; gap: 0.3rem; width: auto; }
.word button :global(svg) { color: var(--muted-foreground); height: 0.75rem; width: 0.75rem; }
.word button:hover { text-decoration: underline; }

.word strong, .word small { -webkit-box-orient: vertical; -webkit-line-clamp: 2; display: -webkit-box; overflow: hidden; overflow-wrap: anywhere; text-align: right; }
.word + .word { grid-row: 4; }
.aside { flex-basis: 4rem; margin-right: 0.25rem; }

.sounds { --tone: var(--muted-foreground); --soft: var(--secondary); }
.regular { --tone: var(--success); --soft: var(--success-soft); }
.seen { --tone: var(--primary-text); --soft: var(--selected); }
.irregular { --tone: var(--destructive); --soft: var(--destructive-soft); }

.tile {
  background: var(--soft);
  border: 1.5px solid color-mix(in oklab, var(--tone) 45%, transparent);
  border-radius: 0.75rem;
  color: var(--foreground);
  display: grid;
  font: 2.1rem / 1.1 var(--font-words);
  padding: 0 0.3rem;
  place-content: center;
  white-space: nowrap;
}

.gap { background: none; border-style: dashed; color: var(--muted-foreground); font-size: 1.3rem; }
.prefix { background: none; border: none; color: var(--muted-foreground); font-size: 1.4rem; }
.prefix small { font: 0.7rem var(--font-sans); }

.between { display: grid; place-items: center; }
.sounds .between { background: linear-gradient(var(--tone) 0 0) center / 2px 100% no-repeat; }
.new .between { background-image: repeating-linear-gradient(var(--tone) 0 2px, transparent 0 6px); }

.pill {
  background: var(--card);
  border: 1px solid var(--tone);
  border-radius: 1rem;
  color: var(--tone);
  font-size: 0.72rem;
  line-height: 1.2;
  padding: 0.2rem 0.45rem;
  white-space: nowrap;
}

button.pill { display: block; width: auto; }
button.pill:hover { background: var(--soft); }
button.tile:hover { border-color: var(--tone); }
.tile[aria-pressed="true"] { border-color: var(--foreground); box-shadow: 0 0 0 2px var(--foreground); }

.long { gap: 0.25rem; }
.long .tile { border-radius: 0.5rem; font-size: 1.35rem; padding: 0 0.15rem; }
.long .pill { border-radius: 0.6rem; font-size: 0.62rem; padding: 0.15rem 0.2rem; white-space: normal; }

@container (max-width: 28rem) {
  .aligned { --tile: 3.4rem; gap: 0.25rem; padding-inline: 0; }
  .words { font-size: 0.78rem; max-width: 4.5rem; padding: 0; }
  .tile { font-size: 1.45rem; padding: 0 0.1rem; }
  .gap, .prefix { font-size: 1.05rem; }
  .aside { margin: 0; }
  .pill { border-radius: 0.6rem; font-size: 0.62rem; padding: 0.15rem 0.2rem; white-space: normal; }
}
