article { --gap: 0.4rem }
article > *, .reply > p { margin-block: 0 }
details { border: 0 }
.reply { display: grid; gap: 0.2rem; padding: 0.6rem 0.8rem; border-radius: var(--radius); background: var(--muted) }

.working-row { scroll-margin-block: 5rem }

@media (width > 40rem) {
  .working-row[aria-current] { --row-background: var(--selected) }
}
