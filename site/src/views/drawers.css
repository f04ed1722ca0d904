.drawers { display: flex; flex-wrap: wrap; align-items: start; gap: 1.5rem }
.drawers > .stack { flex: 2 1 28rem; gap: 0.8rem; min-width: 0 }
.drawers > .screen-only { flex: 3 1 32rem }
h3 { margin: 0 0 0.4rem; font-size: 1.15rem }
.moves small { display: block; color: var(--muted-foreground) }
.specimen-number { white-space: nowrap }
.homes input { width: 4.5rem }

.key { display: flex; align-items: center; gap: 0.35rem; font-size: 0.85rem }

.key::before {
  content: "";
  width: 0.9rem;
  height: 0.9rem;
  border-radius: 50%;
  background: #b5dcf5;
  box-shadow: 0 0 0 1px #0003;
}

.key.doubtful::before { background: #f8d888 }
