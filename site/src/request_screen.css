/* The controls are as wide as the paper below them. */
.screen-only { width: 100%; max-width: 58rem; margin-inline: auto }
.stack { grid-template-columns: minmax(0, 1fr) }

/* Otherwise the last tab, which is the preview, would be off the edge of a phone. */
.numbers { flex-wrap: wrap; row-gap: 0 }
