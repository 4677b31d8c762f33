.chain { color: var(--muted-foreground); overflow-wrap: anywhere }
.chain strong { color: var(--foreground); font-weight: 600 }
.arrow { color: var(--circle); font-weight: 700 }
