.board { --gutter: 3.6rem }

.chart-title { display: flex; flex-wrap: wrap; gap: 0.25rem 1.1rem; align-items: center; margin-bottom: 0.75rem }
.chart-title h2:first-child { margin-right: auto }

.key { display: inline-flex; gap: 0.4rem; align-items: center; font-size: 0.85rem }
.key::before { content: ""; width: 1.4rem; border-radius: 4px }
.key.drawn::before { height: 2.5px; background: var(--drawn) }
.key.built::before { height: 7px; background: var(--built) }

.plot, .price-labels { position: relative; margin: 0 0.75rem 0 var(--gutter); user-select: none }
#payoff { height: clamp(16rem, 36vh, 26rem) }

.grid, .lines { position: absolute; inset: 0; width: 100%; height: 100% }
.grid > div { position: absolute; border: 0 solid color-mix(in srgb, var(--border) 60%, transparent) }
.grid > .upright { height: 100%; border-left-width: 1px }
.grid > .level { width: 100%; border-top-width: 1px }
.grid > .zero { border-color: var(--muted-foreground) }

.level span, .price-labels span {
  position: absolute;
  color: var(--muted-foreground);
  font-size: 0.75rem;
  white-space: nowrap;
}
.level span { right: calc(100% + 0.5rem); translate: 0 -50% }
.price-labels { height: 1.6rem }
.price-labels span { top: 0.3rem; translate: -50% }

.lines polyline { fill: none; stroke-linejoin: round; vector-effect: non-scaling-stroke }
.lines .built { stroke: var(--built); stroke-width: 8 }
.lines .drawn { stroke: var(--drawn); stroke-width: 2.5 }

@media (width < 44rem) {
  .board { --gutter: 3.1rem }
  .price-labels span:nth-child(even) { display: none }
}
