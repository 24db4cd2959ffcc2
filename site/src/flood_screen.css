/* A drawing, with a narrow column of fields beside it. */
.beside {
  display: grid;
  grid-template-columns: minmax(0, 1fr) 18.5rem;
  gap: 1.25rem;
  align-items: start;
}

.plot {
  display: grid;
  gap: 0.75rem;
  align-self: stretch;
  place-content: center;
  justify-items: center;
  padding: 2rem;
  border: 2px dashed var(--border);
  border-radius: calc(var(--radius) * 1.5);
  color: var(--muted-foreground);
  text-align: center;
}

.plot :global(svg) { width: 4rem; height: 4rem; color: var(--water); stroke-width: 1.25 }

@media (width < 56rem) {
  .beside { grid-template-columns: minmax(0, 1fr) }
}
