/* The lozenges along the bottom are after those of ndop cloth. */
.masthead {
  align-items: center;
  background: url(./ndop.svg) bottom left / auto 14px repeat-x #1d2458;
  color: #f6f2e7;
  display: flex;
  flex-wrap: wrap;
  gap: 0.5rem 1.5rem;
  padding: 0.8rem max(1.5rem, 50% - 43.5rem) 1.65rem;
}

h1 { color: inherit; flex: 1; font: 1.7rem / 1.2 var(--font-words); white-space: nowrap; }
.row { --gap: 0.25rem; }
.paste { background: #f6f2e7; border-color: transparent; color: #1d2458; margin-inline-end: 0.5rem; }
.paste:hover { background: white; }
.segmented { background: #ffffff1a; }
.segmented button { color: #dfe2f6; }
.segmented [aria-pressed="true"] { background: #4653b8; color: white; }
.ghost:hover:enabled { background: #ffffff22; }
.ghost.icon { color: #dfe2f6; }

@media (max-width: 40rem) {
  .masthead { gap: 0.5rem; justify-content: space-between; padding-inline: 0.75rem; }
  h1 { flex-basis: 100%; font-size: 1.5rem; }
  .segmented { display: flex; flex-basis: 100%; }
  .segmented button { flex: 1; }
  .row { flex: 1; }
  .paste { margin-inline-end: auto; }
}
