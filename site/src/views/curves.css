.curves { font-variant-numeric: tabular-nums }
.curves :global(td) { padding-block: 0.125rem; height: 2.375rem }
.curves :global(.ruler-cell) { width: 55%; min-width: 9rem; padding-inline: 1.5rem }

.number-badge {
  display: inline-grid;
  place-items: center;
  width: 1.625rem;
  height: 1.625rem;
  border: 1.5px solid var(--standing);
  border-radius: 50%;
  color: var(--standing);
  font-weight: 600;
  padding: 0;
  min-height: 0;
  opacity: 1;
}

.number-badge.highlighted, .number-badge:enabled:hover { background: var(--standing); color: var(--background) }

.drawn { color: var(--muted-foreground) }
.now { font-weight: 600 }

.plate-status { display: flex; gap: 0.75rem; justify-content: space-between; align-items: center; min-width: 8.5rem; color: var(--standing) }

.plate-status b { max-width: 7rem; overflow: hidden; text-overflow: ellipsis }

.ruler { position: relative; height: 2rem; --line: 1.375rem }
.ruler > * { position: absolute; translate: -50% 0 }

.ruler::before {
  content: "";
  position: absolute;
  inset: var(--line) 0 auto;
  border-top: 1px solid var(--border);
}

.tick { top: 0; font-size: 0.6875rem; line-height: 1; color: var(--muted-foreground) }

.tick span { display: block; max-width: 3rem; overflow: hidden; text-overflow: ellipsis; white-space: nowrap }

.tick::after {
  content: "";
  position: absolute;
  top: calc(var(--line) - 0.5rem);
  left: calc(50% - 1px);
  height: 1rem;
  border-left: 2px solid var(--rack);
}

.ring, .dot, .ghost-dot { top: var(--line); translate: -50% -50%; border-radius: 50%; aspect-ratio: 1 }
.ring { left: 50%; width: 0.9375rem; border: 1px solid var(--muted-foreground) }
.ghost-dot { width: 1.125rem; background: var(--standing); opacity: 0.35; transition: left 0.25s }
.dot { width: 0.625rem; background: var(--standing); transition: left 0.6s, background 0.6s }

@media (prefers-reduced-motion: reduce) {
  .dot, .ghost-dot { transition: none }
}

/* A phone has no room for the drawn radius, which the ring on the ruler still shows. */
@media (max-width: 40rem) {
  .curves :global(tr > :nth-child(2)) { display: none }
  .curves :global(tr > *) { padding-inline: 0.375rem !important }
  .curves :global(.ruler-cell) { min-width: 0 }
  .plate-status { min-width: 5.25rem; flex-wrap: wrap; gap: 0 0.375rem; font-size: 0.8125rem }
}
