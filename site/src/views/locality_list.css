.localities { display: grid; grid-template-columns: minmax(0, 1fr); gap: 0.6rem }
.offer { max-width: 100%; height: auto; min-height: 1.75rem; white-space: normal }
.meanings { display: grid; grid-template-columns: minmax(0, 1fr); gap: 0.35rem }
