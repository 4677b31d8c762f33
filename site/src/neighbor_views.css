.trust-box {
  flex: none;
  padding: 0.45rem 0.9rem;
  border: 1px solid var(--border);
  border-radius: 2rem;
  cursor: pointer;
  white-space: nowrap;
}

.trust-box:has(:checked) {
  border-color: var(--primary);
  background: color-mix(in srgb, var(--primary) 12%, transparent);
  color: var(--primary-text);
}
