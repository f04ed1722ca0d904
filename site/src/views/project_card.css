.project { display: flex; flex-direction: column; gap: 0.7rem; border-color: var(--primary-text) }
h3 { margin: 0; font-size: 1.25rem }
p { margin: 0 }

.buttons {
  display: grid;
  grid-template-columns: repeat(auto-fit, minmax(10rem, 1fr));
  gap: 0.5rem;
  margin-top: auto;
}
