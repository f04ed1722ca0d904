.determination { gap: 0.7rem; padding-top: 0.8rem; border-top: 1px solid var(--border) }
h3 { margin: 0; font-size: 1.15rem }
footer { position: static; margin: 0; padding: 0; border: 0; box-shadow: none }
.pair { display: grid; grid-template-columns: repeat(auto-fit, minmax(11rem, 1fr)); gap: 0.7rem }
