ul { display: grid; gap: 0.45rem; padding: 0 }

li {
  display: grid;
  grid-template-columns: minmax(0, 1fr) auto 3.2rem;
  align-items: baseline;
  padding-bottom: 0.45rem;
  background: linear-gradient(to right, var(--edge) var(--share), var(--border) 0) bottom / 100% 4px no-repeat;
  font-variant-numeric: tabular-nums;
}

small { text-align: right }
