.map { --gap: 0.5rem }
svg { width: 100%; max-width: 26rem; height: auto; margin-inline: auto }
.ring { fill: var(--circle); fill-opacity: 0.07; stroke: var(--circle); stroke-opacity: 0.3 }
line { stroke: var(--circle); stroke-opacity: 0.55; stroke-width: 1.5 }
.marker { fill: var(--circle) }
.marker :is(circle, rect) { stroke: var(--card); stroke-width: 1.5 }
text { fill: var(--card); font-size: 12px; font-weight: 600; text-anchor: middle; dominant-baseline: central }
.legend::before { content: ""; width: 0.7rem; height: 0.7rem; border-radius: 50%; background: var(--circle) }
