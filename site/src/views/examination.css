.queue { outline: none }
.doubt { display: flex; flex-wrap: wrap; gap: 0.6rem 2rem; padding: 1rem 0; border-top: 1px solid light-dark(#d5cdb9, #3a3a34) }
.doubt > :first-child { flex: 1 1 16rem }
h3 { margin: 0 0 0.2rem; font-size: 1.15rem }
p { margin: 0 }

.trays { display: grid; flex: 30 1 30rem; grid-template-columns: repeat(auto-fill, minmax(min(19rem, 100%), 1fr)); gap: 0.7rem }
.tray { --beetle-size: 3.6rem; display: flex; align-items: start; justify-content: start; gap: 0.8rem; padding: 0.7rem 0.8rem; text-align: start; white-space: normal; break-inside: avoid }
.tray:hover { border-color: var(--expert) }
.facts { display: grid; gap: 0.1rem }
.facts > i { font-size: 1.1rem }
.facts small { color: var(--muted-foreground) }
.shortlist { margin-top: 0.2rem; font-size: 0.8rem; color: var(--expert) }
