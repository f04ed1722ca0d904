.toolbar {
  display: flex;
  align-items: center;
  gap: 0.5rem;
  padding: 0 var(--gutter);
  border-bottom: 1px solid var(--border);
  background: var(--card);
}

.undo { display: flex; margin-inline-start: auto }

@media print {
  .toolbar { display: none }
}
