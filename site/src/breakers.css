.rail {
  display: grid;
  grid-template-columns: repeat(auto-fill, minmax(8.75rem, 1fr));
  gap: 0.5rem;
  padding: 0.75rem;
  border-radius: calc(var(--radius) * 1.5);
  background: light-dark(#33444f, #0d1418);
}

.rail button { min-height: 4.75rem; padding: 0.55rem 0.65rem; border-radius: 5px }

.breaker {
  --state: light-dark(#c22b2a, #ff8580);
  display: grid;
  grid-template: auto 1fr / auto auto 1fr;
  gap: 0.1rem 0.55rem;
  align-items: baseline;
  background: light-dark(#eef0ee, #2a343b);
  color: var(--foreground);
  text-align: start;
}

.breaker.ready { --state: light-dark(#157545, #5fd598) }
.breaker[data-power="requested"] { --state: light-dark(#0b6a8f, #5cc6f5) }
.breaker[aria-pressed="true"] { background: var(--card); box-shadow: 0 0 0 3px #5cc6f5 }
.breaker strong { font-size: 1.125rem }
.state { justify-self: end; color: var(--state); font-size: 0.75rem; font-weight: 700; white-space: normal }

:is([data-power="on"], [data-power="must_go_off"]) .state {
  padding: 0.1rem 0.35rem;
  border-radius: 4px;
  background: var(--state);
  color: light-dark(#fff, #0d1418);
  line-height: 1.15;
  text-align: center;
}

.name {
  grid-column: 2 / 4;
  align-self: start;
  font-size: 0.8125rem;
  line-height: 1.2;
  white-space: normal;
  overflow-wrap: anywhere;
}

.lever {
  grid-row: 1 / 3;
  align-self: center;
  width: 1.15rem;
  height: 3rem;
  padding: 2px;
  border-radius: 4px;
  background: #1c262c;
}

.lever::before {
  content: "";
  display: block;
  height: 50%;
  border-radius: 2px;
  background: #ee4b47;
  translate: 0 100%;
  transition: translate 0.25s, background 0.25s;
}

.ready .lever::before { background: #35c57d }
:is([data-power="on"], [data-power="must_go_off"]) .lever::before { translate: 0 0 }

.spare {
  display: flex;
  gap: 0.35rem;
  align-items: center;
  justify-content: center;
  border: 1px dashed #93a5b0;
  color: #e8eff3;
}

.spare:hover { background: #ffffff1a }

/* A full panel would fill a phone's screen, so there it's one row that scrolls sideways. */
@media (width < 40rem) {
  .rail { grid-template-columns: none; grid-auto-flow: column; grid-auto-columns: 8.5rem; overflow-x: auto }
}
