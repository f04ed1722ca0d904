.outcomes { margin: 0; padding: 0; list-style: none }

li {
  display: flex;
  flex-wrap: wrap;
  align-items: start;
  gap: 0.3rem 1rem;
  padding: 0.4rem 0;
  border-top: 1px solid var(--border);
}

h3 {
  display: flex;
  flex: 0 0 17rem;
  align-items: center;
  gap: 0.5rem;
  margin: 0;
  font: 0.9rem var(--font-sans);
}

.count {
  flex: none;
  min-width: 1.6rem;
  padding: 0 0.3rem;
  border-radius: 1rem;
  background: var(--stage);
  color: var(--card);
  font-size: 0.8rem;
  font-weight: 700;
  line-height: 1.6rem;
  text-align: center;
}

.named .count { background: var(--candidate) }
.stage-examine .count { background: #f6c453; color: #3d2700 }

.numbers { display: flex; flex: 1 1 16rem; flex-wrap: wrap; gap: 0.3rem }
button { padding: 0.2rem 0.45rem; border: 1px solid var(--border); border-radius: 0.25rem }
button:hover { background: var(--muted) }
