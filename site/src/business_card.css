.business { position: relative; display: flex; flex-direction: column; gap: 0.75rem; margin: 0; padding: 1rem }
.business:hover { border-color: var(--circle) }
.top { display: flex; align-items: center; gap: 0.75rem }
.top div { flex: 1; min-width: 0 }
h3 { margin: 0; font-size: 1.1rem; line-height: 1.25; overflow-wrap: anywhere }
h3 a { color: inherit; text-decoration: none }
.footnote { margin-top: auto }

/* The link covers the whole card. */
h3 a::after { content: ""; position: absolute; inset: 0 }
