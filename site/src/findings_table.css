small { display: block; font-size: 0.75rem; font-weight: 400; color: var(--muted-foreground) }
.cause, .effect { font-weight: 600 }
.sum { font-variant-numeric: tabular-nums }
.seconded { color: var(--primary-text) }

.findings { font-size: 0.8125rem }
.findings :global(td) { padding-block: 0.3rem }
tr { scroll-margin-block: 5rem }
.standing-agrees :is(.cause, .sum) { font-weight: 400; color: var(--muted-foreground) }
.standing-guessed small { color: inherit }

.track { position: relative; min-width: 6rem; height: 5px; margin-top: 3px; border-radius: 2px; background: rgb(128 128 128 / 0.22) }
.bar { position: absolute; inset-block: 0; left: 50%; background: var(--more) }
.bar.downward { left: auto; right: 50%; background: var(--less) }

/* The cursor is for the keys, so a phone doesn't need it. */
@media (width > 40rem) {
  tr[aria-current] { --row-background: var(--selected) }
}
