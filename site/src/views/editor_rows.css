.rows { --row-background: var(--popover) }
.rows :global(td) { padding-block: 0.1875rem; height: auto; border: 0 }
.rows :global(input) { width: 100%; min-width: 6rem; font-variant-numeric: tabular-nums }

.last { padding-inline: 0.75rem }
.index { margin-inline-start: auto; padding-inline-start: 1rem }
.buttons { display: flex }

@media (max-width: 40rem) {
  .rows :global(tr > *) { padding-inline: 0.1875rem !important }
  .rows :global(input) { min-width: 4.5rem; padding-inline: 0.375rem }
}
