.drawers { display: flex; flex-wrap: wrap; align-items: start; gap: 1.5rem }
.drawers > .stack { flex: 2 1 28rem; gap: 0.8rem; min-width: 0 }
.drawers > .screen-only { flex: 3 1 32rem }
h3 { margin: 0 0 0.4rem; font-size: 1.15rem }
.moves small { display: block; color: var(--muted-foreground) }
.specimen-number { white-space: nowrap }
.homes input { width: 4.5rem }
.homes i { white-space: normal; overflow-wrap: anywhere }

@media (max-width: 30rem) {
  .homes :global(:is(th, td):not(:first-child)) { padding-inline: 0.75rem 0 }
  .homes :global(th:first-child *) { white-space: normal; text-align: start }
}

.key { display: flex; align-items: center; gap: 0.35rem; font-size: 0.85rem }

.key::before {
  content: "";
  width: 0.9rem;
  height: 0.9rem;
  border-radius: 50%;
  background: #b5dcf5;
  box-shadow: 0 0 0 1px #0003;
}

.key.needs-expert::before { background: #f8d888 }
