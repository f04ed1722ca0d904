header {
  color-scheme: dark;
  display: flex;
  flex-wrap: wrap;
  align-items: center;
  justify-content: space-between;
  gap: 0.9rem 3rem;
  padding: 1rem var(--gutter);
  background: var(--baize);
  color: #f6efdc;
}

.title { display: flex; align-items: center; gap: 0.8rem; --beetle-size: 3.4rem }
h1 { margin: 0; font-size: clamp(1.25rem, 2.4vw, 1.75rem); font-weight: 500; color: inherit }
p { margin: 0; color: #b9cbbd; font-size: 0.85rem }

.progress { flex: 0 1 35rem }
.bar { display: flex; height: 0.55rem; overflow: hidden; border-radius: 1rem; background: #fff2 }
.bar span { background: var(--stage); transition: flex-grow 0.6s }

.tally {
  display: flex;
  flex-wrap: wrap;
  justify-content: space-between;
  gap: 0 1rem;
  margin: 0.35rem 0 0;
  padding: 0;
  list-style: none;
  font-size: 0.82rem;
}

.tally strong { font: 600 1.3rem var(--font-heading); color: var(--stage) }

@media (max-width: 36rem) {
  .tally { display: grid; grid-template-columns: 1fr 1fr }
}

@media print {
  header { display: none }
}
