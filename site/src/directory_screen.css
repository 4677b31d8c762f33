.first-step { background: color-mix(in srgb, var(--primary) 8%, var(--card)) }

.trades { display: flex; flex-wrap: wrap; gap: 0.5rem }
.trades button { flex: none; border-radius: 2rem }
.trades [aria-pressed=true] { background: var(--primary); color: var(--primary-foreground) }

@media (max-width: 40rem) {
  .trades { flex-wrap: nowrap; overflow-x: auto; padding-block: 0.25rem }
}
