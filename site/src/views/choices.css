.choices { display: grid; gap: 0.625rem; align-content: start; outline: none }

header { display: flex; flex-wrap: wrap; gap: 0.125rem 1rem; justify-content: space-between; align-items: baseline }
header p { flex-basis: 100%; margin: 0; font-size: 0.8125rem; color: var(--muted-foreground) }

ol { display: grid; gap: 0.5rem; margin: 0; padding: 0; list-style: none }

.choice {
  display: grid;
  grid-template-columns: auto 1fr auto;
  gap: 0.125rem 0.75rem;
  align-items: center;
  padding: 0.625rem 0.75rem;
  background: var(--card);
  border: 1px solid var(--border);
  border-radius: var(--radius);
  font-variant-numeric: tabular-nums;
}

.choice:is(:hover, :focus-within) { border-color: var(--primary) }
.choice h3 { margin: 0; font-size: 0.9375rem; text-wrap: wrap; overflow-wrap: anywhere }
.choice p { margin: 0; font-size: 0.8125rem; color: var(--muted-foreground) }
.choice strong { color: var(--foreground); font-weight: 500 }

figure { grid-row: span 2; display: grid; margin: 0 }
.choice:not(.refused) figure { grid-row: span 3 }
.refused figure { filter: grayscale(1); opacity: 0.5 }

.choice :global(.cost), .choice :global(.outcome), .reason { grid-column: -3 / -1 }

.dead-end { margin: 0; font-size: 0.875rem }

.refused { background: transparent; border-style: dashed }
.refused h3 { color: var(--muted-foreground) }
.refused .reason { color: var(--foreground) }
.verdict { color: var(--bad) }
.verdict { display: flex; gap: 0.25rem; align-items: center; font-size: 0.8125rem; font-weight: 600 }
