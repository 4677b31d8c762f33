.business { position: relative; display: flex; flex-direction: column; gap: 0.75rem; margin: 0; padding: 1rem }
.business:hover { border-color: var(--circle) }
.business :global(h3 a) { color: inherit; text-decoration: none }
.footnote { margin-top: auto }

/* The link covers the whole card. */
.business :global(h3 a)::after { content: ""; position: absolute; inset: 0 }
