p { margin: 0; font-size: 0.8125rem; color: var(--muted-foreground) }
b { color: var(--foreground); font-weight: 500 }

.outcome { display: flex; flex-wrap: wrap; gap: 0 0.875rem }
.soft, .dearer, :is(.soft, .dearer) b { color: var(--new); font-weight: 600 }
