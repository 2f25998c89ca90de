.decision-bar {
  position: sticky;
  bottom: 0;
  z-index: 2;
  justify-content: end;
  padding-block: 0.6rem;
  border-top: 1px solid var(--border);
  background: var(--background);
}

.decision-bar > p { flex: 1 }
.key-hints { gap: 0.25rem; margin-inline-end: auto; padding-inline: 0; font-weight: 400; color: var(--muted-foreground) }
.key-hints > span { margin-inline-end: 0.6rem }

@media (width <= 56rem) {
  .decision-bar { position: static }
  .decision-bar :global(kbd), .key-hints { display: none }
}
