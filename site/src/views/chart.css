/* On the page the chart follows light and dark. A saved copy is black on white. */
svg { display: block; width: 100%; font-family: inherit }
.thumbnail { max-height: 11rem }
.paper { fill: var(--card) }
.lettering { stroke: color-mix(in srgb, var(--card) 75%, transparent); pointer-events: none }
.ribbon { cursor: pointer }
.ribbon:hover .outline { fill-opacity: 0.9 }

@media (prefers-color-scheme: dark) {
  .outline { fill-opacity: 0.7 }
  .pale { fill-opacity: 0.25 }
}
