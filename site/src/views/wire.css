.line { fill: none; stroke: var(--tone); stroke-opacity: 0.3; transition: stroke 0.4s, stroke-width 0.4s }
:is(.unknown, .on_hold) .line { stroke-dasharray: 6 5; stroke-opacity: 0.8 }
.arrow { fill: var(--tone) }

.wire-field { position: absolute; display: flex; width: max-content; translate: -50% -50% }
.step { position: absolute; top: -0.8em; right: -0.6em }
