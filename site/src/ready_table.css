.lines { display: grid; padding-block: 0.25rem; line-height: 1.35 }
small { color: var(--muted-foreground); font-size: 0.85em }
