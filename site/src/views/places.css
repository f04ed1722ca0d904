.places, .stack { display: grid; grid-template-columns: minmax(0, 1fr); align-items: start; gap: 1rem }
.places :global(td.wrap) { min-width: 0; overflow-wrap: anywhere }
h3 { margin: 0 0 0.15rem; font-size: 1.25rem }
.accepted p { margin: 0 }
.accepted li { justify-content: space-between }
.accepted span { min-width: 0; overflow-wrap: anywhere }
.accepted button { flex: none }

@media (min-width: 76rem) {
  .places { grid-template-columns: minmax(0, 4fr) minmax(0, 3fr) }
}
