.link-editor {
  display: grid;
  grid-template-columns: minmax(0, 1fr);
  gap: 0.4rem;
  padding: 0.55rem 0.7rem;
  border: 1px solid color-mix(in srgb, var(--candidate) 45%, transparent);
  border-radius: 0.5rem;
  background: color-mix(in srgb, var(--candidate) 6%, transparent);
}

.link-editor.unmarked { border: 1px dashed var(--waiting); background: none }
header { display: flex; align-items: start; gap: 0.4rem }
h3 { flex: 1; margin: 0; font-size: 1.15rem; line-height: 1.15 }
h3 small { display: block; font: 0.78rem var(--font-sans); color: var(--muted-foreground) }

.relations { display: flex }

.relations button {
  display: grid;
  flex: 1 1 auto;
  justify-items: center;
  gap: 0.1rem;
  padding: 0.3rem 0.15rem;
  border-radius: 0.4rem;
  font-size: 0.7rem;
  color: var(--muted-foreground);
}

.relations button:hover { background: var(--muted) }

.relations button[aria-pressed="true"] {
  background: var(--card);
  color: var(--foreground);
  box-shadow: 0 0 0 2px var(--candidate);
}

.relations svg { width: 2.2rem; height: auto }
.former { fill: none; stroke: currentColor; stroke-width: 1.5 }
.revised { fill: var(--candidate); opacity: 0.3 }
[aria-pressed="true"] .revised { opacity: 0.8 }

details { margin: 0; padding: 0; border: 0; font-size: 0.8rem }

summary {
  min-height: 1.5rem;
  margin: 0;
  padding: 0;
  font-weight: 400;
  color: var(--muted-foreground);
}
