ol { margin: 0; padding: 0; list-style: none; outline: none }
ol:empty { display: none }

/* The entries hang from one line, on which a repair is a square and anything else is a ring. */
li {
  position: relative;
  display: flex;
  gap: 0.5rem;
  align-items: center;
  margin: 0 0 0 0.4rem;
  padding: 0.3rem 0 0.3rem 1.1rem;
  border-left: 2px solid var(--border);
}

li::before {
  content: "";
  position: absolute;
  left: -7px;
  width: 12px;
  height: 12px;
  box-sizing: border-box;
  border: 2px solid var(--input);
  border-radius: 50%;
  background: var(--card);
}

li > div { display: grid; flex: 1; line-height: 1.35 }
.repair::before { border: 0; border-radius: 2px; background: var(--primary-text) }
.repair .entry { font-weight: 600 }
.outdated .entry { color: var(--muted-foreground); text-decoration: line-through }
