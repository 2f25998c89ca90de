/* The comparison needs the whole width, so this undoes the look's reading column. */
article { display: flex; flex-direction: column; gap: 0.5rem; padding: 1rem 1.5rem 0 }
article > :global(*) { flex: none; width: 100%; max-width: none; margin: 0 }
article > .comparison { flex: 1 0 auto; align-content: start; --gap: 0.5rem }
.review { outline: 0 }

@media (width > 56rem) {
  .review { grid-template-columns: 18rem minmax(0, 1fr) }
}
