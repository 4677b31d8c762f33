.top { display: flex; align-items: center; gap: 0.75rem }
.top div { flex: 1; min-width: 0 }
h3 { margin: 0; font-size: 1.1rem; line-height: 1.25; overflow-wrap: anywhere }
