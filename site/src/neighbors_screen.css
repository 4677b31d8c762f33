/* A row has room for a chain, so that a tick doesn't move the boxes below it. */
.neighbors li { min-height: 5.4rem; align-items: center }
.neighbors .name:not(:hover) { text-decoration: none }
.neighbors .name { font-weight: 600; color: inherit; overflow-wrap: anywhere }

.trust-box {
  flex: none;
  padding: 0.45rem 0.9rem;
  border: 1px solid var(--border);
  border-radius: 2rem;
  cursor: pointer;
  white-space: nowrap;
}

.trust-box:has(:checked) {
  border-color: var(--primary);
  background: color-mix(in srgb, var(--primary) 12%, transparent);
  color: var(--primary-text);
}
