.toolbar { display: flex; flex-wrap: wrap; gap: 0.5rem 1.5rem; justify-content: space-between; align-items: center }
.row { --gap: 0.375rem }

h1 { font-size: 1.375rem; margin: 0 }
hgroup p { margin: 0; font-size: 0.875rem }
strong { color: var(--primary-text); overflow-wrap: anywhere }

@media (max-width: 40rem) {
  .row { --gap: 0; flex: 1; justify-content: space-between }
  .row :global(button:not(.icon)) { padding-inline: 0.3125rem; font-size: 0.8125rem }
  .primary :global(svg) { display: none }
}
