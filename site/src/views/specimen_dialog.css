.specimen { width: min(52rem, 100vw - 1.5rem); max-width: none }

header {
  display: flex;
  justify-content: start;
  flex-direction: row;
  align-items: center;
  gap: 0.8rem;
}

h2 { flex: none; margin: 0; font-size: 1.5rem }
.sides { display: flex; flex-wrap: wrap; gap: 1.4rem }
.sides > .stack { flex: 3 1 20rem; gap: 0.8rem; min-width: 0 }
.standing { margin: 0 }
.areas h3 { margin: 0 0 0.3rem }
#unadded { margin: 0.4rem 0 0; overflow-wrap: anywhere }
.origin { margin: 0.3rem 0 0; font-size: 0.82rem; overflow-wrap: anywhere }

/* The upright stripe is the pin. */
.mount {
  --beetle-size: 7rem;
  flex: 2 1 15rem;
  padding: 2rem 1rem;
  border-radius: 0.5rem;
  background:
    radial-gradient(circle, #c9a544 0.3rem, transparent 0.35rem) center 0.6rem / 1rem 1rem no-repeat,
    linear-gradient(90deg, #777, #ccc) center / 3px calc(100% - 2rem) no-repeat,
    var(--paper);
}

.mount, .history { display: flex; flex-direction: column; align-items: center; gap: 0.7rem }
.history { margin: 0; padding: 0; list-style: none }
.slip { width: 13.5rem }
.mount > .slip, .slip.aged { background: #f3e5bf }
.history .slip:nth-child(odd) { rotate: -1.2deg }
.history .slip:nth-child(even) { rotate: 0.9deg }

.fits { margin: 0; padding: 0; list-style: none }

.fits li {
  display: flex;
  flex-wrap: wrap;
  align-items: baseline;
  justify-content: space-between;
  gap: 0 1rem;
}

.fits span { font-size: 0.82rem }
