.sets { display: grid; grid-template-columns: minmax(0, 1fr); gap: 0.5rem; outline: none }

header { display: flex; flex-wrap: wrap; gap: 0.5rem 1rem; align-items: center }
hgroup { flex: 1 1 16rem }

ol, ul { margin: 0; padding: 0; list-style: none }
ol { display: grid; gap: 0.5rem }

.set {
  display: grid;
  grid-template-columns: minmax(0, 1fr) auto;
  gap: 0.25rem 0.75rem;
  align-items: start;
  padding: 0.5rem 0.75rem;
  background: var(--card);
  border: 1px solid var(--border);
  border-radius: var(--radius);
  font-variant-numeric: tabular-nums;
}

.set:is(:hover, :focus-within) { border-color: var(--primary) }

.plates { display: grid; grid-template-columns: repeat(auto-fill, minmax(6.5rem, 1fr)); gap: 0.125rem 0.5rem; align-self: center }
.plates li { margin: 0; font-size: 0.9375rem; overflow-wrap: anywhere }
.plates b { color: var(--standing) }
.plates small, .radius { font-size: 0.75rem; color: var(--muted-foreground) }

.figures { grid-column: 1 / -1; display: flex; flex-wrap: wrap; gap: 0 0.875rem }
.change { margin: 0; font-size: 0.8125rem; color: var(--muted-foreground) }
.change b { color: var(--foreground); font-weight: 500 }
