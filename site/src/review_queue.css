.queue { display: block; padding: 1rem 0.6rem; font-size: 0.8125rem }
h2 { padding-inline: 0.5rem; font-size: 0.95rem }
h3 { margin: 0.9rem 0.5rem 0.2rem; font-size: inherit; font-weight: 400; color: var(--muted-foreground) }
h3 .reference { color: var(--foreground) }
h3, .bidder, .excerpt { overflow: hidden; text-overflow: ellipsis; white-space: nowrap }
details { margin-top: 1.25rem }
summary { padding-inline: 0.5rem; color: var(--muted-foreground) }

a {
  display: grid;
  grid-template-columns: minmax(0, 1fr) auto;
  column-gap: 0.5rem;
  align-items: center;
  min-height: 2rem;
  margin: 0;
  padding: 0.25rem 0.5rem;
  border-radius: var(--radius);
  color: inherit;
  text-decoration: none;
}

.excerpt { grid-column: 1 / -1; font-weight: 400; color: var(--muted-foreground) }
a:hover { background: var(--muted) }
a[aria-current] { background: var(--selected); font-weight: 600 }
