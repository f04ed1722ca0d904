.names {
  display: grid;
  grid-template-columns: minmax(27rem, 4fr) minmax(0, 7fr);
  align-items: start;
  gap: 1.5rem;
}

@media (max-width: 60rem) {
  .names { grid-template-columns: minmax(0, 1fr) }
}
