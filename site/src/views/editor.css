.editor { width: 54rem; max-width: calc(100vw - 1rem); padding-bottom: 0 }
.editor form { grid-template-columns: minmax(0, 1fr) }

/* The verdict and the warnings stay in view while a long lens is scrolled. */
footer {
  position: sticky;
  bottom: 0;
  align-items: center;
  padding-block: 0.75rem 1rem;
  background: var(--popover);
  border-top: 1px solid var(--border);
}

footer .alert { flex: 1 1 100%; margin: 0; padding-block: 0.375rem; max-height: 5.5rem; overflow-y: auto; overflow-wrap: anywhere }
.verdict { flex: 1 1 22rem; display: flex; gap: 0.875rem; align-items: center }
.verdict p { margin: 0; max-height: 5.5rem; overflow-y: auto; font-size: 0.875rem }
.preview { flex: none; width: 16rem; aspect-ratio: 800 / 280; border-radius: var(--radius); background: var(--muted) }
.preview :global(text), .preview :global(.marker), .preview :global(.leader) { display: none }

@media (max-width: 40rem) {
  .preview { width: 8rem }
}
