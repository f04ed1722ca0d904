.toolbar {
  display: flex;
  align-items: center;
  gap: 0.5rem;
  padding: 0 var(--gutter);
  border-bottom: 1px solid var(--border);
  background: var(--card);
}

.undo { display: flex; margin-inline-start: auto }
.screens { min-width: 0; margin: 0; border: 0; box-shadow: none }
.screens :global([role="tab"]) { min-height: 2.8rem; font-size: 0.95rem }
main :global([role="tabpanel"]) { display: block; margin: 0; padding: 0 }
.storage { margin: 0 0 1rem }

@media (max-width: 42rem) {
  .screens { flex-wrap: wrap; gap: 0 1.1rem }
  .screens :global([role="tab"]) { min-height: 2.4rem; font-size: 0.88rem }
}
