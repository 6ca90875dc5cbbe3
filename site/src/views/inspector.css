header { display: flex; align-items: center; margin: -0.25rem -0.4rem -0.25rem 0 }
h3 { flex: 1 }
.pair { display: grid; grid-template-columns: minmax(0, 1fr) 7.8rem; gap: 0.5rem }
.verdict { padding: 0.5rem 0.7rem; border-radius: 0.4rem; background: color-mix(in srgb, var(--tone) 12%, var(--card)) }
