header {
  display: flex;
  align-items: center;
  gap: 0.25rem;
  padding: 0.5rem 1rem;
  border-bottom: 1px solid var(--border);
}

h1 {
  display: flex;
  flex: none;
  align-items: center;
  gap: 0.6rem;
  margin: 0 0.5rem 0 0;
  padding-right: 1rem;
  border-right: 1px solid var(--border);
  font-size: 1.05rem;
}

input { field-sizing: content; width: auto; min-width: 3rem; text-overflow: ellipsis }
input:not(:hover, :focus) { border-color: transparent; background: none; box-shadow: none }
.title { font-weight: 600 }
.unit { color: var(--muted-foreground) }
.buttons { display: flex; flex: none; gap: 0.15rem; margin-left: auto }

@media (width < 800px) {
  header { padding-inline: 0.5rem }
  h1 { position: absolute; clip-path: inset(50%) }
  .buttons { gap: 0 }
  input { padding-inline: 0.3rem }
}
