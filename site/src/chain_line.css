.chain { color: var(--muted-foreground); overflow-wrap: anywhere }
.chain strong { color: var(--foreground); font-weight: 600 }
.arrow { color: var(--circle); font-weight: 700 }

/* In one run of text, right-to-left names would swap places around an arrow. A name can break out
   of a <bdi>, but not out of a box. */
.step { display: inline-block }
.chain, .step { text-decoration: inherit }
