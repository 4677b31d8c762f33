.stars { display: inline-flex; flex: none; gap: 1px }
.star { display: inline-flex; color: color-mix(in srgb, var(--foreground) 16%, var(--background)) }
.star.lit { color: var(--star) }
.star :global(svg) { width: 1em; height: 1em; fill: currentColor }

.picker { padding: 0; border: 0 }
.choices { display: flex; flex-wrap: wrap; align-items: center }
.meaning { margin-inline-start: 0.75rem }
.picker .star { position: relative; padding: 0.2rem; border-radius: var(--radius); font-size: 2rem }
.picker .star:has(:focus-visible) { outline: 2px solid var(--ring) }

/* Each radio button lies unseen over its star. */
.picker input { position: absolute; inset: 0; width: 100%; height: 100%; opacity: 0; cursor: pointer }
