.map { --gap: 0.5rem }
svg { width: 100%; max-width: 26rem; height: auto; margin-inline: auto }
.ring { fill: var(--circle); fill-opacity: 0.07; stroke: var(--circle); stroke-opacity: 0.3 }
line { stroke: var(--circle); stroke-opacity: 0.55; stroke-width: 1.5 }
.marker { fill: var(--circle) }
.marker :is(circle, rect) { stroke: var(--card); stroke-width: 1.5 }
text { fill: var(--card); font-size: 12px; font-weight: 600; text-anchor: middle; dominant-baseline: central }
.legend::before { content: ""; width: 0.7rem; height: 0.7rem; border-radius: 50%; background: var(--circle) }

/* The mark is hollow and dashed, so that it doesn't rest on color. */
.disabled { --circle: light-dark(#b3261e, #f2998f) }
.marker.disabled :is(circle, rect) { fill: var(--card); stroke: var(--circle); stroke-dasharray: 3 2 }
.marker.disabled text { fill: var(--circle) }
.legend.disabled::before { box-sizing: border-box; border: 1.5px dashed var(--circle); background: none }
