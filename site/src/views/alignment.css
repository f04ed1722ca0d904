.alignment { padding: 0; overflow: hidden }
.filters { display: flex; align-items: center; gap: 1rem; padding: 0.8rem 1rem 0 }
.filters > input { flex: 1; min-width: 0 }
.filters label { white-space: nowrap }

.heads, .change { display: grid; grid-template-columns: minmax(0, 1.12fr) 84px minmax(0, 1fr) }
.heads { padding: 0.8rem 1rem 0.5rem; border-bottom: 3px double var(--border) }

.heads h2 {
  display: grid;
  align-content: start;
  margin: 0;
  font-size: 1.05rem;
  overflow-wrap: anywhere;
}

.heads h2:last-child { grid-column: 3 }

.changes { max-height: 62rem; margin: 0; padding: 0; overflow-y: auto; list-style: none }

.change {
  --thread: var(--muted-foreground);
  align-items: center;
  padding: 0.35rem 0.6rem;
  border-top: 1px solid var(--border);
}

.change:first-child { border-top: 0 }
.change.open { background: color-mix(in srgb, var(--primary) 7%, transparent) }
.kind-split, .kind-merged, .kind-redrawn, .kind-renamed { --thread: var(--primary-text) }
.kind-unmarked { --thread: var(--waiting) }
.kind-at_fault { --thread: var(--fault) }

.kind {
  grid-column: 2;
  justify-self: center;
  white-space: nowrap;
  line-height: 1;
  color: var(--thread);
}

.old-names { grid-column: 1; --beetle-size: 1.6rem }

.old-names button, .revised-names i {
  display: flex;
  align-items: center;
  gap: 0.4rem;
  height: 34px;
}

.old-names button {
  justify-content: start;
  width: 100%;
  padding: 0 0.4rem;
  border-radius: 0.4rem;
  text-align: start;
}

.old-names button:hover { background: var(--muted) }

.old-names button[aria-current] {
  background: var(--card);
  box-shadow: 0 0 0 1.5px var(--primary-text);
}

.flag { color: var(--expert) }
.kind-at_fault .flag { color: var(--fault) }
.revised-names { padding-left: 0.4rem }
i { font-size: 1rem; line-height: 1 }

.thread path { fill: none; stroke: var(--thread); stroke-width: 2; stroke-linecap: round }
.thread.loose path { stroke-dasharray: 2 5 }
.thread rect { fill: var(--card); stroke: var(--thread) }

.thread text {
  fill: var(--thread);
  font-size: 11px;
  font-weight: 700;
  text-anchor: middle;
  dominant-baseline: central;
}

@media (max-width: 60rem) {
  .changes { max-height: 22rem }
  i { font-size: 0.9rem }
}
