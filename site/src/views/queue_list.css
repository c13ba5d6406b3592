.queue { list-style: none; margin: 0 -0.6rem; max-height: max(22rem, 100dvh - 13rem); overflow-y: auto; padding: 0; }
.queue li { margin: 0; }

.waiting {
  align-items: center;
  border-radius: 0.6rem;
  display: flex;
  gap: 0.5rem;
  height: 54px;
  padding: 0 0.6rem;
  width: 100%;
}

.waiting:hover { background: var(--secondary); }
.waiting[aria-current="true"] { background: var(--selected); }

.what { display: grid; flex: 1; font-size: 1.1rem; line-height: 1.3; min-width: 0; text-align: start; }
.what > :global(*) { overflow: hidden; text-overflow: ellipsis; white-space: nowrap; }
.what small { color: var(--muted-foreground); font-size: 0.8rem; }
.news { flex: none; font-size: 0.72rem; }

.score {
  background: linear-gradient(to right, var(--primary-text) var(--fit), var(--accent) 0) bottom / 100% 3px no-repeat;
  flex: none;
  font-size: 0.85rem;
  font-variant-numeric: tabular-nums;
  padding-bottom: 3px;
  text-align: center;
  width: 1.9rem;
}
