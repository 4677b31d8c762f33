.need, .offered strong { overflow-wrap: anywhere }
.offered { max-width: 36rem }
.offered button { flex: none }
