.score {
  display: inline-flex;
  flex: none;
  align-items: center;
  gap: 0.2em;
  font: 700 1.5rem / 1 var(--font-heading);
}
.score :global(svg) { width: 0.75em; height: 0.75em; color: var(--star); fill: currentColor }
.score.poor, .score.poor :global(svg) { color: light-dark(#b3261e, #f2948c) }

.voices { display: grid; gap: 0.3rem; margin: 0; padding: 0; list-style: none }
.voices li { display: flex; align-items: baseline; justify-content: space-between; gap: 0.75rem }

.verdict-card { --gap: 0.75rem; background: color-mix(in srgb, var(--circle) 7%, var(--card)) }
.verdict-card h2 { color: var(--circle) }
.verdict-card .score { font-size: 3.25rem }
.verdict-card .voices { padding-top: 0.75rem; border-top: 1px solid var(--border) }
