.place { position: absolute; translate: -50% -50% }

.face {
  display: grid;
  place-items: center;
  width: 100%;
  height: 100%;
  padding: 0 8px;
  border: 1.5px solid var(--edge);
  border-radius: var(--corners);
  background: var(--face);
  box-shadow: 0 1px 3px #0002;
  font-size: 15px;
  font-weight: 600;
  line-height: 1.15;
  text-align: center;
  white-space: normal;
  cursor: grab;
}

.face span { display: -webkit-box; -webkit-box-orient: vertical; -webkit-line-clamp: 2; overflow: hidden; overflow-wrap: anywhere }
.place.in-gap { --edge: var(--gap) }
.in-gap .face { border-width: 2.5px; border-style: dashed }
.place.witness { --edge: var(--deduced); --face: color-mix(in srgb, var(--deduced) 16%, var(--card)) }
.place.contradicted { --edge: var(--disputed); --face: color-mix(in srgb, var(--disputed) 14%, var(--card)) }
.chosen .face { outline: 3px solid var(--typed); outline-offset: 3px }

.gap-tag {
  position: absolute;
  top: -11px;
  left: 50%;
  translate: -50%;
  padding: 0 6px;
  border: 1px solid var(--gap);
  border-radius: 1em;
  background: var(--card);
  color: var(--gap);
  font-size: 12px;
  font-weight: 600;
  white-space: nowrap;
  pointer-events: none;
}

.name {
  position: absolute;
  inset: calc(50% - 18px) 6px;
  width: calc(100% - 12px);
  height: 36px;
  min-height: 0;
  padding: 0 4px;
  background: var(--card);
  font-size: 16px;
  text-align: center;
}

.refusing { opacity: 0.35 }

.handle {
  position: absolute;
  right: -12px;
  bottom: -12px;
  display: grid;
  place-items: center;
  width: 26px;
  height: 26px;
  min-height: 0;
  padding: 0;
  border: 1.5px solid var(--edge);
  border-radius: 50%;
  background: var(--card);
  color: var(--edge);
  cursor: crosshair;
}

/* It's easier to hit than it looks. */
.handle::before { content: ""; position: absolute; inset: -7px }
.handle:is(:hover, :focus-visible) { background: var(--edge); color: var(--card) }
