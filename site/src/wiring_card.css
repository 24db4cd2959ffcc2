.part { display: flex; flex: 1; gap: 0.6rem; align-items: center; min-width: 0; padding-block: 0.3rem }
.words { display: grid; flex: 1; min-width: 0; line-height: 1.3; white-space: normal }
.part-name { font-weight: 600 }
.parts :global([role="treeitem"]) { height: auto }

/* A long chain of outlets is indented less at each step, so that the last one still has room. */
.parts { container-type: inline-size }

.parts :global(.tree-arrow) {
  flex: none;
  width: 1.6rem;
  margin-inline-start: calc(var(--depth) * min(1rem, 16cqw / var(--levels)));
  padding-inline-start: 0;
}
