.rack {
  display: grid;
  grid-template-columns: repeat(auto-fill, minmax(6.75rem, 1fr));
  gap: 0.375rem;
  max-height: 24rem;
  margin: 0;
  padding: 0;
  overflow-y: auto;
  list-style: none;
}

.rack li {
  display: flex;
  gap: 0.375rem;
  justify-content: space-between;
  align-items: baseline;
  padding: 0.25rem 0.5rem;
  border: 1px solid var(--border);
  border-radius: var(--radius);
  font-size: 0.8125rem;
}

.rack small { overflow: hidden; text-overflow: ellipsis; white-space: nowrap; color: var(--muted-foreground) }

.rack .in-use { background: var(--rack); border-color: var(--rack); color: var(--background); font-weight: 600 }
.rack .in-use small { color: inherit }

.ignored { overflow-wrap: anywhere }
