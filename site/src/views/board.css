/* With `clip` in place of `hidden`, the browser can't scroll the board behind the camera's back. */
.board { position: relative; height: 100%; overflow: clip; touch-action: none; user-select: none }

.desk {
  position: absolute;
  inset: 0;
  background: var(--desk) radial-gradient(color-mix(in srgb, var(--unknown) 28%, transparent) 1px, transparent 1.2px);
  background-size: 22px 22px;
  cursor: grab;
}

.world { position: absolute; top: 0; left: 0; transform-origin: 0 0; font-size: 16px }
.wires { position: absolute; width: 1px; max-width: none; height: 1px; overflow: visible }

.loose { fill: none; stroke: var(--typed); stroke-width: 3; stroke-dasharray: 6 5 }

.tools {
  position: absolute;
  display: flex;
  padding: 0.2rem;
  border: 1px solid var(--border);
  border-radius: 0.7rem;
  background: var(--card);
  box-shadow: 0 1px 4px #0001;
}

.zoom { right: 0.75rem; bottom: 0.75rem }
.adding { top: 0.75rem; left: 0.75rem }
.shape { width: 1.5em; height: 1em; border: 1.5px solid var(--edge); border-radius: var(--corners); background: var(--face) }

.note { position: absolute; margin: 0; color: var(--muted-foreground); pointer-events: none }
.hint { bottom: 1.2rem; left: 1rem; max-width: calc(100% - 15rem); font-size: 0.82rem }
.welcome { inset: 42% 1rem auto; text-align: center }
.welcome strong { display: block; color: var(--foreground); font-size: 1.2rem }

@media (width < 800px) {
  .adding button { padding-inline: 0.45rem }
  .shape, .hint { display: none }
}
