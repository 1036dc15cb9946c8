@import "stet/look";

@palette { color: #0f7c86; gray: cool }

:root {
  --bad: light-dark(#b42318, #ff9c8f);
  --free: light-dark(#1c66c4, #86bcff);
  --rack: light-dark(#0b7a55, #5fe0ac);
  --new: light-dark(#a85a00, #ffbe5c);
}

[data-standing="flat"] { --standing: light-dark(#5c6b73, #9db0b9) }
[data-standing="free"] { --standing: var(--free) }
[data-standing="rack"] { --standing: var(--rack) }
[data-standing="new"] { --standing: var(--new) }

.page {
  display: grid;
  grid-template-columns: minmax(0, 1fr);
  gap: 1rem;
  max-width: 86rem;
  margin: 0 auto;
  padding: 1rem 1.5rem 4rem;
}

.page > .alert { margin: 0 }

h2 { font-size: 1.0625rem }
hgroup p { font-size: 0.8125rem }

.bench {
  display: grid;
  grid-template-columns: minmax(0, 1fr) 25rem;
  gap: 1.5rem;
  align-items: start;
}

.lens { display: grid; grid-template-columns: minmax(0, 1fr); gap: 0.75rem }

.part {
  display: grid;
  grid-template-columns: minmax(0, 1fr);
  gap: 0.625rem;
  padding: 1rem 1.25rem 1.25rem;
  background: var(--card);
  border: 1px solid var(--border);
  border-radius: var(--radius);
  font-variant-numeric: tabular-nums;
  --row-background: var(--card);
}

.part > header { display: flex; flex-wrap: wrap; gap: 0.5rem; justify-content: space-between; align-items: start }

@media print {
  .no-print { display: none !important }
  .bench { grid-template-columns: minmax(0, 1fr) }
  .part { break-inside: avoid }
}

@media (max-width: 64rem) {
  .page { padding-inline: 0.75rem }
  .bench { grid-template-columns: minmax(0, 1fr) }
}
