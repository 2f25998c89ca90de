/* The look's `split` has a reading column, which is too narrow for two sets of rows. */
.review { display: grid; grid-template-columns: minmax(0, 1fr); align-content: start; outline: 0 }
.review > :global(.queue) { overflow: auto }
.workspace { display: flex; flex-direction: column; gap: 0.5rem; padding: 1rem 1.25rem 0 }
.workspace > :global(*) { flex: none }
.workspace > :global(.comparison) { flex: 1 0 auto; align-content: start; --gap: 0.5rem }

@media screen and (width > 56rem) {
  .review {
    grid-template: minmax(0, 1fr) / clamp(14rem, 22vw, 20rem) minmax(0, 1fr);
    height: calc(100dvh - var(--look-bars));
  }

  .workspace { overflow: auto; border-inline-start: 1px solid var(--border) }
}

/* On a phone, the queue is a short list that scrolls above the comparison. */
@media screen and (width <= 56rem) {
  .review > :global(.queue) { max-height: 11rem; border-bottom: 1px solid var(--border) }
}
