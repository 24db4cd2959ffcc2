.meters { display: grid; grid-template-columns: repeat(auto-fit, minmax(8.5rem, 1fr)); gap: 0.75rem }
.meter { display: grid; gap: 0.5rem; align-content: start }

/* Each test looks like the meter that it's read from. */
.display {
  --glow: #c5d0d6;
  display: grid;
  padding: 0.6rem 0.75rem;
  border-radius: var(--radius);
  background: light-dark(#1c262c, #0d1418);
  color: var(--glow);
  line-height: 1.35;
}

.display small { color: #b3c0c8; font-size: 0.78rem }
.passed { --glow: #62e3a2 }
.failed { --glow: #ff8f8a }
.outdated { --glow: #ffcd5e }
.value { font: 600 1.45rem/1.5 ui-monospace, monospace; word-spacing: -0.3em; overflow-wrap: anywhere }
.outdated .value { text-decoration: line-through 2px }
.pair > button { justify-self: end; margin-top: 1.6rem }

@media (width < 30rem) {
  .pair { grid-template-columns: 1fr }
  .pair > button { justify-self: stretch; margin: 0 }
}
