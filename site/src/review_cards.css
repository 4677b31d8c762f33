.review { display: grid; gap: 0.6rem; padding: 1rem 1.25rem; overflow-wrap: anywhere }
.review > * { margin: 0 }
.byline { display: flex; align-items: center; gap: 0.6rem }
.byline small { flex: none }
.verdict { display: flex; flex-wrap: wrap; align-items: center; gap: 0.25rem 0.6rem }
.comment { max-width: 65ch; white-space: pre-line }
