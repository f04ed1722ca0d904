.determination { gap: 0.7rem; padding-top: 0.8rem; border-top: 1px solid var(--border) }
h3 { margin: 0; font-size: 1.15rem }
.pair { display: grid; grid-template-columns: repeat(auto-fit, minmax(11rem, 1fr)); gap: 0.7rem }
