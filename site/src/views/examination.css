.queue { display: flex; flex-wrap: wrap; gap: 1.2rem 1.5rem; outline: none }

.reason {
  display: grid;
  flex: 1 1 auto;
  grid-template-rows: auto 1fr;
  gap: 0.6rem;
  padding-top: 0.8rem;
  border-top: 1px solid light-dark(#d5cdb9, #3a3a34);
}

h3 { margin: 0 0 0.1rem; font-size: 1.15rem }

/* A group is as wide as its trays, however long its explanation. */
.reason p { contain: inline-size; margin: 0 }

.trays { display: flex; flex-wrap: wrap; gap: 0.7rem }

.tray {
  --beetle-size: 3.6rem;
  display: flex;
  flex-grow: 1;
  width: 19rem;
  max-width: 27rem;
  align-items: start;
  justify-content: start;
  gap: 0.8rem;
  padding: 0.7rem 0.8rem;
  text-align: start;
  white-space: normal;
  break-inside: avoid;
}

.tray:hover { border-color: var(--expert) }
.facts { display: grid; gap: 0.1rem }
.facts > i { font-size: 1.1rem }
.facts small { color: var(--muted-foreground) }
.shortlist { margin-top: 0.2rem; font-size: 0.8rem; color: var(--expert) }
