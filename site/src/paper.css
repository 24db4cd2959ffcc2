.paper {
  --state: #8a5a00;
  display: grid;
  grid-template-columns: minmax(0, 1fr);
  gap: 1.5rem;
  background: #fff;
  color: var(--foreground);
}

.paper[data-scope="full"] { --state: #157545 }
.paper[data-scope="nothing"] { --state: #c22b2a }

@media screen {
  .paper {
    width: 100%;
    max-width: 58rem;
    margin-inline: auto;
    padding: clamp(1rem, 4vw, 3rem);
    border-top: 6px solid var(--state);
    box-shadow: 0 1px 3px #0002, 0 8px 30px #0001;
  }
}

.paper > *, section > * { margin: 0 }
section { display: block; padding: 0; border: 0 }
.paper :global(:is(table, thead, tr, th, td)) { --row-background: #fff; background: #fff }

@media print {
  .paper, .paper :global(:is(th, td)) { font-size: 0.75rem }
}

/* A mark has a border and no fill, so that any printer shows it. */
.mark { max-width: none; padding: 0.6rem 1rem; border: 4px solid; color: #c22b2a; font-size: 1rem }
.mark strong { margin-inline-end: 0.5rem; font-size: 1.5rem; letter-spacing: 0.06em; text-transform: uppercase }
.mark.unissued { border: 2px dashed; color: #4a555d }
footer .mark { margin-bottom: 1rem }

header { display: grid; gap: 0.3rem }
.reference, .summary, .note { margin: 0 }
.kicker { color: var(--state); font-size: 0.75rem; font-weight: 700; letter-spacing: 0.08em; text-transform: uppercase }
h2 { font-size: 1.75rem; line-height: 1.15 }
.reference { font-weight: 700 }
.summary { font-size: 1.0625rem }
h3 { padding-bottom: 0.3rem; border-bottom: 2px solid; font-size: 1rem; break-after: avoid }

dl { display: grid; grid-template-columns: repeat(auto-fit, minmax(max(8rem, 28%), 1fr)); gap: 0.7rem 1.25rem; margin: 0 }
dl > div { display: block }
dt { color: var(--muted-foreground); font-size: 0.75rem }
dd { margin: 0; overflow-wrap: anywhere }
.whole-row { grid-column: 1 / -1 }

.off-circuit { display: flex; flex-wrap: wrap; gap: 0.2rem 1rem; padding-block: 0.5rem; break-inside: avoid }
.off-circuit + .off-circuit { border-top: 1px solid var(--border) }
.off-circuit h4 { flex: 0 0 11rem; font-size: inherit }
.off-circuit ul { flex: 1 1 18rem; margin: 0; padding-inline-start: 1.1rem }
.off-circuit li { margin: 0 }

footer { break-inside: avoid }
.lines { display: grid; grid-template-columns: 1fr 1fr; gap: 2rem; margin-top: 3rem }
.lines span { padding-top: 0.25rem; border-top: 1px solid var(--foreground); color: var(--muted-foreground); font-size: 0.75rem }
