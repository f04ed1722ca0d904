.accept { gap: 0.4rem }
.accept small { flex-basis: 100% }
.accept button { max-width: 100%; height: auto; white-space: normal; overflow-wrap: anywhere }
