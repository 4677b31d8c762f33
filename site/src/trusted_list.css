.trusted { --gap: 0.5rem; scroll-margin-top: 5rem }
h2, .name { overflow-wrap: anywhere }
h2 .badge { font-family: var(--font-sans); vertical-align: middle }
.name { font-weight: 600 }
