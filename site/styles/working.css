.working > p { margin: 0.75rem 0 1.5rem }
.working > .shares { margin-bottom: 0.75rem }

.addition { display: grid; grid-template-columns: repeat(auto-fill, minmax(min(9.5rem, 50%), 1fr)); gap: 0.75rem 0 }
.addition .ending { display: grid; grid-column: span 2; grid-template-columns: subgrid }
.addition figure { display: grid; grid-template-columns: 1.6rem minmax(0, 1fr); gap: 0.3rem 0; align-items: center; margin: 0; text-align: center }
.addition b { color: var(--muted-foreground); font-size: 1.2rem }
.addition figcaption { grid-column: 2; margin: 0; font-size: 0.8rem }
.addition svg { width: 100%; height: 9rem; border-radius: 0.5rem; background: var(--paper) }
.addition svg * { fill: none; vector-effect: non-scaling-stroke }
.addition line { stroke: var(--muted-foreground); stroke-dasharray: 2 3 }
.addition polyline { stroke: var(--foreground); stroke-width: 2 }
.addition figure:last-child polyline { stroke: var(--built); stroke-width: 4 }
