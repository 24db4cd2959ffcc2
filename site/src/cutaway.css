.cutaway {
  --sky: light-dark(#e6f1f5, #14222b);
  --soil: light-dark(#d8cbb6, #2b2620);
  --structure: light-dark(#33444f, #5a6d7a);
  margin: 0;
  min-width: 0;
  container-type: inline-size;
  overflow: hidden;
  border: 1px solid var(--border);
  border-radius: calc(var(--radius) * 1.5);
  background: var(--card);
}

/* The hint has no height unless the drawing is wider than its box. */
.scroll-hint { max-height: max(0px, (var(--least-width) - 100cqw) * 1000); overflow: hidden }

.scroll-hint span {
  display: flex;
  gap: 0.4rem;
  align-items: center;
  justify-content: center;
  padding: 0.4rem 1rem;
  color: var(--primary-text);
  font-size: 0.8125rem;
  font-weight: 600;
}

.scroller { overflow-x: auto; background: var(--sky); scrollbar-color: var(--structure) var(--card) }
.sheet { position: relative; min-width: var(--least-width); container-type: inline-size }
.sheet > svg { display: block; width: 100%; height: auto }

.soil { fill: var(--soil) }
.grass { fill: light-dark(#8fae7b, #46603c) }
.roof, .chimney, .slab { fill: var(--structure) }
.air { fill: light-dark(#fffdf8, #1d262c) }
.unmeasured .air { fill: light-dark(#e4e4e1, #30353a) }
.walls { fill: none; stroke: var(--structure); stroke-width: 5 }
.water { fill: var(--water); opacity: 0.3 }
.surface { stroke: var(--water); stroke-width: 2 }

/* The outline keeps a name readable where a wire passes behind it. */
.room-name {
  fill: #fff;
  stroke: var(--structure);
  stroke-width: 5;
  stroke-linejoin: round;
  paint-order: stroke;
  text-anchor: end;
  dominant-baseline: central;
  font-size: 12.5px;
  font-weight: 600;
}

.room-name tspan { dominant-baseline: central; fill: #b9e4f7; font-weight: 400 }

.wire { fill: none; stroke: var(--tone); stroke-width: 2; opacity: 0.8 }
.wire[data-standing="dry"] { stroke-width: 1.5; opacity: 0.5 }
.wire[data-standing="disconnected"] { stroke-dasharray: 3 5 }

.marker { color: var(--on-tone); font-size: 15px }
.marker :is(circle, rect) { fill: var(--tone-fill); stroke: var(--tone); stroke-width: 1.5 }
.marker :global(svg) { width: 15px; height: 15px }

/* On a small screen the house shrinks to fit, and its words and markers shrink less. */
@container (width < 36rem) {
  .room-name { font-size: 16px }
  .symbol { scale: 1.15 }
}

@container (width < 27rem) {
  .room-name { font-size: 18px }
  .symbol { scale: 1.3 }
}

figcaption {
  display: flex;
  flex-wrap: wrap;
  gap: 0.25rem 1.1rem;
  margin: 0;
  padding: 0.6rem 1rem;
  color: var(--muted-foreground);
  font-size: 0.8125rem;
}

figcaption span::before {
  content: "";
  display: inline-block;
  width: 0.75rem;
  height: 0.75rem;
  margin-inline-end: 0.4rem;
  border: 1.5px solid var(--tone);
  border-radius: 50%;
  background: var(--tone-fill);
  vertical-align: -0.1rem;
}
