.losses { width: min(44rem, 100vw - 1.5rem); max-width: none }
section { display: grid; grid-template-columns: minmax(0, 1fr); gap: 0.4rem }
h2, li { overflow-wrap: anywhere }
h2 { font-size: 1.5rem; outline: none }
h3 { font-size: 1.15rem }
h3, p, ul { margin: 0 }
