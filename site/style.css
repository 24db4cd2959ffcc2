@import "stet/look";

@palette { color: #0b6a8f; gray: cool }

:root { --water: light-dark(#1b8fc9, #3fb2ea) }

/* Each standing has one color wherever it appears: a line, a fill, and what's drawn on that fill. */
[data-standing] {
  --tone: light-dark(#66757f, #93a1aa);
  --tone-fill: var(--card);
  --on-tone: var(--foreground);
}

[data-standing="submerged"] { --tone: #d3302f; --tone-fill: #d3302f; --on-tone: #fff }
[data-standing="unchecked"] { --tone: #d98a00; --tone-fill: #ffc53d; --on-tone: #3b2600 }
[data-standing="unmeasured"] { --tone-fill: #e9e2f7; --tone: #8068b8; --on-tone: #3d2a6b }
[data-standing="disconnected"] { --tone-fill: #4a555d; --on-tone: #fff }

[data-standing="replaced"],
[data-standing="checked"] { --tone: #1d9157; --tone-fill: #18814d; --on-tone: #fff }

.badge.standing {
  background: var(--tone-fill);
  box-shadow: inset 0 0 0 1px var(--tone);
  color: var(--on-tone);
  print-color-adjust: exact;
}

.card.stack { gap: 0.75rem }
.card.stack > * { margin-block: 0 }
.card h3 { font-size: 1rem }

.pair { display: grid; grid-template-columns: 1fr 1fr; gap: 0.75rem; align-items: start }

/* A reason or a reading that's cut short would mislead, so cells wrap. */
main td { white-space: normal }

/* The look pushes a bar's last item to its end, and on the first screen that's the brand. */
.shell > header > .brand { margin-inline-start: 0 }

/* A control that takes the focus mustn't be left under the warning that stays in sight. */
:root:has(.switch-off-now) { scroll-padding-top: 8rem }

@media print {
  :root, body, .shell { background: #fff }
  .screen-only, .shell > header, .toasts { display: none !important }
}
