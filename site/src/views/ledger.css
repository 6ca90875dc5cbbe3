.ledger { display: grid; gap: 0.25rem; font-size: 0.82rem }
h4, label { display: flex; align-items: center; justify-content: space-between; gap: 0.5rem }
label span { margin: 0 }
label { font-size: inherit; font-weight: 400 }
label :global(input) { flex: none }

h4 {
  margin: 0;
  padding-bottom: 0.15rem;
  border-bottom: 1px solid var(--border);
  font-size: inherit;
  font-variant-numeric: tabular-nums;
}

h4 span { color: var(--muted-foreground); font-weight: 500 }
