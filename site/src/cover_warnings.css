.switch-off-now {
  position: sticky;
  top: 3.25rem;
  z-index: 2;
  display: flex;
  gap: 0.6rem;
  align-items: center;
  max-width: none;
  margin-bottom: 0;
  padding: 0.6rem 1rem;
  border-radius: var(--radius) var(--radius) 0 0;
  background: #c22b2a;
  color: #fff;
  font-size: 1.125rem;
}

.to-switch-off {
  margin-block: 0 1rem;
  padding: 0.25rem 1rem;
  border: 2px solid #c22b2a;
  border-top: 0;
  border-radius: 0 0 var(--radius) var(--radius);
  background: var(--card);
  list-style: none;
}

.to-switch-off li { display: flex; flex-wrap: wrap; gap: 0.4rem 1rem; align-items: center; margin: 0; padding-block: 0.5rem }
.to-switch-off li + li { border-top: 1px solid var(--border) }
.to-switch-off span { flex: 1 1 18rem; overflow-wrap: anywhere }
.to-switch-off a { font-weight: 600 }

.out-of-date { width: 100%; max-width: 58rem; margin-inline: auto }
.out-of-date ul { margin: 0.25rem 0 0; padding-inline-start: 1.1rem }
