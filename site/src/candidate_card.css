.candidate { display: grid; grid-template-columns: minmax(0, 1fr); gap: 1rem 1.5rem; padding: 1rem 1.25rem }
.business { --gap: 0.6rem; align-self: start }
h4 { color: var(--muted-foreground); font: 600 0.85rem var(--font-sans) }
.recommendations { align-content: start; padding-top: 1rem; border-top: 1px solid var(--border) }
.recommendations .review { padding: 0 }

@media (min-width: 56rem) {
  .candidate { grid-template-columns: 23rem minmax(0, 1fr) }
  .recommendations { padding: 0 0 0 1.5rem; border-top: 0; border-left: 1px solid var(--border) }
}
