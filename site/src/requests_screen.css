.request { position: relative; display: flex; flex-direction: column; gap: 0.75rem; margin: 0; padding: 1rem }
.request:hover { border-color: var(--circle) }
.subject { display: flex; flex: 1; gap: 0.75rem; color: inherit; text-decoration: none; overflow-wrap: anywhere }
.subject strong { display: block; font: 700 1.1rem / 1.25 var(--font-heading) }

/* The link covers the whole card. */
.subject::after { content: ""; position: absolute; inset: 0 }
