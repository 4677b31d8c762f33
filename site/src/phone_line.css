.as-typed { margin: 0; white-space: pre-wrap; overflow-wrap: anywhere }
