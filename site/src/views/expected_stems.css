/* There's always room for both lines, so that the buttons stay put from one pair to the next. */
.expected { align-content: center; display: grid; font-size: 0.9rem; line-height: 1.875rem; min-height: 3.75rem; overflow-wrap: anywhere; text-align: center; }

.partner { border-radius: 0.4rem; display: inline-block; font: 1.15rem / 1.5rem var(--font-words); min-width: 1.5rem; padding: 0 0.25rem; text-align: center; vertical-align: middle; width: auto; }
button.partner { background: var(--secondary); color: var(--primary-text); }
button.partner:hover { background: var(--selected); }

@container (max-width: 28rem) {
  .expected { font-size: 0.78rem; }
  .partner { font-size: 1.05rem; min-width: 1.3rem; padding: 0 0.15rem; }
  .badge { font-size: 0.62rem; height: auto; line-height: 1; overflow-wrap: normal; padding: 0.1rem 0.2rem; vertical-align: middle; white-space: normal; width: min-content; }
}
