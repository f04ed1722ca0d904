.source { display: flex; flex-direction: column; gap: 0.7rem }
.source:global(.dropping) { outline: 2px dashed var(--primary-text) }
header { display: flex; align-items: center; justify-content: space-between; gap: 0.5rem }
h3 { margin: 0; font-size: 1.25rem }
p { margin: 0; overflow-wrap: anywhere }
.headings { display: flex; flex-wrap: wrap; gap: 0.3rem }
footer { display: flex; gap: 0.5rem; margin-top: auto }
