@import "stet/look";

@palette { color: #14739c }

:root {
  --typed: light-dark(#14739c, #5cb8e2);
  --deduced: light-dark(#6d3fd0, #b79cff);
  --unknown: light-dark(#667384, #98a4b3);
  --disputed: light-dark(#c92f2a, #ff8078);
  --gap: light-dark(#8a6408, #e0b955);
  --suggested: #f7bc45;
  --desk: light-dark(#f4f7f9, #11171c);
}

/* A flow's status gives it the same color wherever it appears. */
.typed { --tone: var(--typed) }
.deduced { --tone: var(--deduced) }
.unknown, .on_hold { --tone: var(--unknown) }
.disputed { --tone: var(--disputed) }

/* Each kind of place has its own shape and color. */
.source { --corners: 1.8em 0.4em 0.4em 1.8em; --edge: light-dark(#3d9a72, #4fb589); --face: light-dark(#e6f6ee, #16352a) }
.junction { --corners: 0.4em; --edge: light-dark(#4a5a6b, #8e9dad); --face: var(--card) }
.destination { --corners: 0.4em 1.8em 1.8em 0.4em; --edge: light-dark(#a58a5c, #b39868); --face: light-dark(#f7f0e2, #332b1c) }

.swatch { display: inline-flex; align-items: center; gap: 0.4em }
.swatch::before { content: ""; width: 0.7em; height: 0.7em; border: 1.5px solid var(--tone); border-radius: 50%; background: var(--tone) }
.swatch:is(.unknown, .on_hold)::before { background: none }

.app { display: grid; grid-template: auto minmax(0, 1fr) / minmax(0, 1fr); height: 100dvh }
.stage { position: relative; display: grid; grid-template: auto minmax(0, 1fr) / minmax(0, 1fr); height: 100%; container-type: inline-size }
.stage > [role=tablist] { padding-inline: 1rem }
.stage > [role=tabpanel] { margin: 0; padding: 0; overflow: auto }

.motto { position: absolute; top: 0.6rem; right: 1rem; margin: 0; color: var(--muted-foreground); font-size: 0.82rem }
@container (width < 900px) { .motto { display: none } }

.toasts { --toasts-inset: auto auto 3.5rem 1rem }
.pasted-rows { min-height: 8rem }

.sheet { display: flex; flex-direction: column; height: 100%; padding: 1rem }
.sheet .flows { min-height: 0; max-height: 100% }

.accuracy { flex: none; width: 5.2em; height: 1.9em; min-height: 0; padding: 0 0.3em; font-size: inherit; font-weight: 650; text-align: center }
.accuracy::placeholder { font-weight: 400 }
.accuracy-line { display: flex; align-items: center; justify-content: space-between; gap: 0.5rem; font-size: inherit; font-weight: 400 }
.accuracy-line span { margin: 0 }

/* The number of a suggested measurement. */
.step {
  display: grid;
  place-items: center;
  min-width: 1.55em;
  height: 1.55em;
  border-radius: 1em;
  background: var(--suggested);
  color: #3b2a00;
  font-size: 0.85em;
  font-weight: 700;
  line-height: 1;
}

.findings { height: 100%; overflow: auto; outline: none; font-size: 0.875rem; overflow-wrap: anywhere }
.findings section { display: grid; gap: 0.65rem; padding: 1rem 1.1rem; border-bottom: 1px solid var(--border) }
.findings :is(h2, h3, p, ul, ol) { margin: 0 }
.findings h3 { display: flex; align-items: center; gap: 0.5rem; font-size: 0.98rem }
.findings h3 svg { flex: none }
.findings small { color: var(--muted-foreground); font-size: 0.8rem }

@media (width < 800px) {
  .app { display: block; height: auto }
  .stage { height: 68dvh; border-bottom: 1px solid var(--border) }
}
