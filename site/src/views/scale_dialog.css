.preview { --gap: 0.5rem; font-variant-numeric: tabular-nums }
.preview p { margin: 0 }
