.welcome {
  display: grid;
  grid-template-columns: minmax(0, 5fr) minmax(0, 7fr);
  gap: 3rem;
  align-items: center;
  padding-block: clamp(0rem, 4vw, 3rem);
}

.pitch { display: grid; gap: 1.25rem }
.kicker { color: var(--primary-text); font-weight: 700 }
h1 { margin-top: -0.75rem; font-size: clamp(2rem, 4vw, 2.75rem); line-height: 1.08 }
ol { display: grid; gap: 0.6rem; margin: 0; padding-inline-start: 1.3rem; font-size: 1rem }
li::marker { color: var(--primary-text); font-weight: 700 }

@media (width < 62rem) {
  .welcome { grid-template-columns: minmax(0, 1fr); gap: 1.5rem }
}
