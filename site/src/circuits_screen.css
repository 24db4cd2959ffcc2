.circuit-title { font-size: 1.25rem }

.halves {
  --gap: 1.25rem;
  display: grid;
  grid-template-columns: repeat(2, minmax(0, 1fr));
  gap: 1.25rem;
  align-items: start;
}

.halves > .stack { grid-template-columns: minmax(0, 1fr) }

@media (width < 62rem) {
  .halves { grid-template-columns: minmax(0, 1fr) }
}
