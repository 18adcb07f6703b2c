.amendment { --gap: .4rem; overflow-wrap: anywhere }
.amendment p { margin: 0 }
