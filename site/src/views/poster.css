.poster { position: relative; height: 100%; padding-top: 2rem; background: var(--card) }
.download { position: absolute; top: 0.75rem; right: 0.75rem }
.empty { margin: 2rem }

.preview { display: grid; justify-items: center; gap: 0.3rem; width: 100%; color: var(--primary-text); font-weight: 600 }
.preview:hover span { text-decoration: underline }
