.verdict {
  --state: var(--destructive);
  display: grid;
  gap: 0.4rem;
  padding: 1rem 1.25rem;
  border-radius: calc(var(--radius) * 1.5);
  background: var(--destructive-soft);
}

.verdict.ready { --state: var(--success); background: var(--success-soft) }

h3 { display: flex; gap: 0.5rem; align-items: center; color: var(--state); font-size: 1.125rem }
ul { margin: 0; padding: 0; list-style: none; outline: none }

li {
  display: flex;
  flex-wrap: wrap;
  gap: 0.4rem;
  align-items: center;
  margin: 0;
  padding-block: 0.5rem;
}

li + li { border-top: 1px solid color-mix(in srgb, var(--state) 18%, transparent) }
.reason { flex: 1 1 15rem }
li button { background: var(--card); box-shadow: 0 0 0 1px var(--border) }
li button:hover { background: var(--accent) }
.switch p { flex: 1 1 12rem; font-weight: 600 }
.switch :global(button:not(.primary, :hover)) { background: var(--card); box-shadow: 0 0 0 1px var(--border) }
