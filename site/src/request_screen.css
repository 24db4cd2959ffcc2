/* The controls are as wide as the paper below them. */
.row { width: 100%; max-width: 58rem; margin-inline: auto }
