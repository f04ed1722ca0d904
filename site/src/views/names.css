.names {
  display: grid;
  grid-template-columns: minmax(27rem, 4fr) minmax(0, 7fr);
  align-items: start;
  gap: 1.5rem;
}

.story { margin: -0.2rem 0 0.6rem; font: 1.1rem var(--font-heading) }

.reminder {
  display: flex;
  flex-wrap: wrap;
  align-items: center;
  gap: 0.4rem 0.6rem;
  margin: -0.3rem 0 0.9rem;
}

.reminder p { flex: 1 1 20rem; margin: 0 }
.reminder strong { color: var(--waiting) }

@media (max-width: 60rem) {
  .names { grid-template-columns: minmax(0, 1fr) }
}

/* The open species stays in view while the checklists scroll by. */
@media (min-width: 60.01rem) {
  #species { position: sticky; top: 0.75rem }
}
