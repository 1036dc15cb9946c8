ul { display: grid; gap: 0.375rem; margin: 0; padding: 0; list-style: none }
ul:empty { display: none }

li {
  display: grid;
  grid-template-columns: auto minmax(4.75rem, auto) 1fr;
  gap: 0.625rem;
  align-items: center;
  font-size: 0.875rem;
}

/* This is a small picture of a plate, seen from the side. */
li::before {
  content: "";
  width: 1.375rem;
  height: 0.875rem;
  border-radius: 50% 50% 2px 2px / 45% 45% 2px 2px;
  background: var(--standing);
}

li span { color: var(--muted-foreground) }
h3 { margin: 0.5rem 0 0; font-size: 0.9375rem }

.lines :global(td) { height: 2.125rem; padding-block: 0.25rem }

@media (max-width: 40rem) {
  .lines { font-size: 0.8125rem }
  .lines :global(tr > *) { padding-inline: 0.375rem !important }
}
