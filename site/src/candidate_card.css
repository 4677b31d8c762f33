.candidate { display: grid; grid-template-columns: minmax(0, 1fr); gap: 1rem 1.5rem; padding: 1rem 1.25rem }
.business { --gap: 0.6rem; align-self: start }
.top { display: flex; align-items: center; gap: 0.75rem }
.top div { flex: 1; min-width: 0 }
h3 { margin: 0; font-size: 1.1rem; line-height: 1.25; overflow-wrap: anywhere }
h4 { color: var(--muted-foreground); font: 600 0.85rem var(--font-sans) }
.recommendations { align-content: start; padding-top: 1rem; border-top: 1px solid var(--border) }
.recommendations .review { padding: 0 }

@media (min-width: 56rem) {
  .candidate { grid-template-columns: 23rem minmax(0, 1fr) }
  .recommendations { padding: 0 0 0 1.5rem; border-top: 0; border-left: 1px solid var(--border) }
}
