.board { --gutter: 3.6rem; align-self: start }

.chart-title { display: flex; flex-wrap: wrap; gap: 0.25rem 1.1rem; align-items: center; margin-bottom: 0.75rem }
.chart-title h2:first-child { margin-right: auto }

.key { display: inline-flex; gap: 0.4rem; align-items: center; font-size: 0.85rem }
.key::before { content: ""; width: 1.4rem; border-radius: 4px }
.key.drawn::before { height: 2.5px; background: var(--drawn) }
.key.built::before { height: 7px; background: var(--built) }

.plot, .price-labels, .strikes { position: relative; margin: 0 0.75rem 0 var(--gutter); user-select: none }
#payoff { height: clamp(16rem, 36vh, 26rem) }

.grid, .lines { position: absolute; inset: 0; width: 100%; height: 100% }
.grid > div { position: absolute; border: 0 solid color-mix(in srgb, var(--border) 60%, transparent) }
.grid > .upright { height: 100%; border-left-width: 1px }
.grid > .level { width: 100%; border-top-width: 1px }
.grid > .zero { border-color: var(--muted-foreground) }

.level span, .price-labels span {
  position: absolute;
  color: var(--muted-foreground);
  font-size: 0.75rem;
  white-space: nowrap;
}
.level span { right: calc(100% + 0.5rem); translate: 0 -50% }
.price-labels { height: 1.6rem }
.price-labels span { top: 0.3rem; translate: -50% }

.lines polyline { fill: none; stroke-linejoin: round; vector-effect: non-scaling-stroke }
.lines .built { stroke: var(--built); stroke-width: 8 }
.lines .drawn { stroke: var(--drawn); stroke-width: 2.5 }

.strikes { height: 1.5rem; margin-bottom: 0.6rem; border-radius: 1rem; background: var(--paper) }
.strikes > * { position: absolute; top: 50%; translate: -50% -50% }
.strikes small { right: calc(100% + 0.5rem); translate: 0 -50%; color: var(--muted-foreground); font-size: 0.75rem; white-space: nowrap }
.strikes i { width: 4px; height: 4px; border-radius: 50%; background: var(--muted-foreground) }
.strikes b { z-index: 1; padding: 0 0.45em; border-radius: 1rem; background: var(--gain); color: var(--sheet); font-size: 0.85rem; white-space: nowrap }
.strikes b.sale { background: var(--loss) }
.strikes.crowded b { top: 25%; width: 3px; height: 50%; padding: 0; overflow: hidden; color: transparent }
.strikes.crowded b.sale { top: 75% }

#profit { height: clamp(8rem, 18vh, 13rem) }
.lines .profit { stroke: var(--foreground); stroke-width: 1.75 }
.lines polygon { fill: currentColor; opacity: 0.2 }
.runaway { color: var(--loss); font-size: 0.85rem }

.break-even {
  position: absolute;
  width: 10px;
  height: 10px;
  translate: -50% -50%;
  border: 2px solid var(--foreground);
  border-radius: 50%;
  background: var(--sheet);
}
.break-even span {
  position: absolute;
  bottom: 0.7rem;
  left: 50%;
  translate: -50%;
  padding: 0 0.3rem;
  border-radius: 0.3rem;
  background: var(--foreground);
  color: var(--sheet);
  font-size: 0.75rem;
  white-space: nowrap;
}
.break-even.under span { top: 0.7rem; bottom: auto }

@media (width < 44rem) {
  .board { --gutter: 3.1rem }
  .strikes b { padding: 0 0.25em; font-size: 0.7rem }
  .price-labels span:nth-child(even) { display: none }
}
