h2 { font-size: 1.3rem }

.meter { display: flex; gap: 3px; height: 0.55rem }
.meter span { border-radius: 1rem; background: var(--tone); transition: flex-grow 0.4s }
.meter :is(.unknown, .on_hold) { opacity: 0.25 }
.counts { display: flex; flex-wrap: wrap; gap: 0.2rem 0.9rem; padding: 0; font-size: 0.82rem }

.dead-end { padding: 0.75rem 1.1rem; background: color-mix(in srgb, var(--suggested) 18%, var(--card)) }
.disagreement { background: color-mix(in srgb, var(--disputed) 6%, var(--card)) }
.disagreement h3 { color: var(--disputed) }

.gap h3 { color: var(--gap); font-size: inherit }
.gap p { color: var(--muted-foreground) }
details { margin: 0; padding: 0; border: 0; font-size: 0.82rem }
summary { padding: 0; color: var(--muted-foreground); font-weight: 400 }
details :global(.ledger) { margin-top: 0.65rem }

ol { display: grid; gap: 0.9rem; padding: 0.2rem 0 0 }
ol li { display: grid; grid-template-columns: auto minmax(0, 1fr) auto; align-items: start; gap: 0.55rem }
ol small { display: block }
