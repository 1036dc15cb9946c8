.gauges {
  display: flex;
  flex-wrap: wrap;
  gap: 1px;
  margin: 0;
  overflow: hidden;
  background: var(--border);
  border: 1px solid var(--border);
  border-radius: var(--radius);
  font-variant-numeric: tabular-nums;
}

.gauges > div {
  flex: 1 1 9rem;
  display: grid;
  grid-template-columns: minmax(0, 1fr);
  align-content: start;
  gap: 0.125rem;
  padding: 0.5rem 0.5rem 0.5rem 0.625rem;
  background: var(--card);
}

dt, .note { font-size: 0.75rem; color: var(--muted-foreground) }
dd { margin: 0 }
.figure { font-size: 1.25rem; font-weight: 600; line-height: 1.2 }
.figure + .note { margin-top: 1rem }
.breached .figure { color: var(--bad) }

.discs { display: flex; gap: 0.25rem; height: 0.875rem; align-items: center }

.discs span {
  flex: 0 1 0.75rem;
  aspect-ratio: 1;
  border: 1px solid var(--new);
  border-radius: 50%;
  background: var(--new);
  transition: background 0.4s;
}

.discs .saved { background: transparent; border-color: var(--rack) }

.meter { position: relative; height: 0.375rem; margin-block: 0.25rem; border-radius: 1rem; background: var(--muted) }
.band { position: absolute; inset-block: 0; border-radius: inherit; background: var(--rack); opacity: 0.4 }

.needle {
  position: absolute;
  inset-block: -0.25rem;
  width: 2px;
  margin-left: -1px;
  background: var(--foreground);
  transition: left 0.5s;
}

.breached .needle { background: var(--bad) }

/* Too narrow for one row, so the gauges go three to a row, or two on a phone. */
@media (max-width: 84rem) {
  .gauges > div { flex-basis: 30% }
}

@media (max-width: 40rem) {
  .gauges > div { flex-basis: 45% }
}
