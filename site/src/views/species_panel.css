.panel { display: grid; grid-template-columns: minmax(0, 1fr); gap: 1rem }
header { display: flex; align-items: center; gap: 0.9rem; --beetle-size: 3.4rem }
h2 { margin: 0; font-size: 1.7rem }
h2 small { font-size: 1rem; color: var(--muted-foreground) }
.fate { margin: 0.1rem 0 0 }

.halves {
  display: grid;
  grid-template-columns: repeat(auto-fit, minmax(min(19rem, 100%), 1fr));
  align-items: start;
  gap: 1.1rem;
}

.stack { gap: 0.7rem }
