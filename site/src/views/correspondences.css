.drawings { display: grid; gap: 1.5rem; grid-template-columns: repeat(auto-fit, minmax(14rem, 1fr)); }
figure { margin: 0; }
figcaption { color: var(--muted-foreground); margin: 0 0 0.6rem; text-align: center; }
figcaption b { color: var(--foreground); }
svg { display: block; height: auto; margin: auto; max-width: 20rem; width: 100%; }
text { dominant-baseline: central; fill: var(--foreground); font: 16px var(--font-words); }
rect { fill: var(--foreground); }
path { cursor: pointer; fill: none; opacity: 0.5; stroke: var(--primary-text); }
path.regular { stroke: var(--success-mark); }
path:hover { opacity: 0.9; }
.legend { color: var(--muted-foreground); font-size: 0.82rem; margin-top: 1rem; text-align: center; }
