header { display: flex; flex-wrap: wrap; align-items: start; gap: 0.6rem 1rem; margin-bottom: 0.8rem }
hgroup { flex: 1 1 20rem }
h3 { margin: 0 0 0.15rem; font-size: 1.25rem }
p { margin: 0; overflow-wrap: anywhere }
.buttons { display: inline-flex }
.entry { width: min(30rem, 100vw - 1.5rem); max-width: none }
h2 { font-size: 1.5rem; overflow-wrap: anywhere }
