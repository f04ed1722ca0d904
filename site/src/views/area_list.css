.areas { display: grid; grid-template-columns: minmax(0, 1fr); gap: 0.6rem }
.unlisted > div { min-width: 0 }
.unlisted p { margin: 0 0 0.4rem }
.unlisted .row { gap: 0.3rem; max-height: 9rem; overflow-y: auto }
.unlisted button { max-width: 100%; height: auto; min-height: 1.75rem; white-space: normal; overflow-wrap: anywhere }
