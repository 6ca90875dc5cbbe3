.line { fill: none; stroke: var(--tone); stroke-opacity: 0.3; transition: stroke 0.4s, stroke-width 0.4s }
:is(.unknown, .on_hold) .line { stroke-dasharray: 6 5; stroke-opacity: 0.8 }
.chosen .line { stroke-opacity: 0.65; filter: drop-shadow(0 0 3px var(--tone)) }
.target { fill: none; stroke: transparent; stroke-width: 16 }
.wire { cursor: pointer }
.arrow { fill: var(--tone) }

.wire-field { position: absolute; display: flex; width: max-content; translate: -50% -50% }
.step { position: absolute; top: -0.8em; right: -0.6em }
