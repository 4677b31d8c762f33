/* A row has room for a chain, so that a tick doesn't move the boxes below it. */
.neighbors li { min-height: 5.4rem; align-items: center }
.neighbors .name:not(:hover) { text-decoration: none }
.neighbors .name { font-weight: 600; color: inherit; overflow-wrap: anywhere }
