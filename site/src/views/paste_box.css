.table-text {
  height: 15rem;
  field-sizing: fixed;
  font-family: ui-monospace, monospace;
  font-size: 0.875rem;
  tab-size: 12;
  white-space: pre;
}

.problems ul { margin: 0; padding: 0; list-style: none; overflow-wrap: anywhere }
