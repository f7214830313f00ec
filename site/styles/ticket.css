.ticket { display: flex; flex-direction: column; gap: 1rem }
.ticket > header { display: flex; gap: 0.5rem; align-items: center; justify-content: space-between }
.ticket :is(dl, dd, p) { margin: 0 }
.ticket dt { color: var(--muted-foreground); font-size: 0.85rem; font-weight: 400 }

.unlimited {
  display: grid;
  grid-template-columns: auto 1fr;
  gap: 0.5rem 0.6rem;
  padding: 0.75rem;
  border: 1px solid color-mix(in srgb, var(--loss) 45%, transparent);
  border-radius: 0.6rem;
  background: color-mix(in srgb, var(--loss) 9%, transparent);
}
.unlimited > svg { margin-top: 0.15rem; color: var(--loss) }
.unlimited button { grid-column: 2; justify-self: start; background: var(--loss); color: var(--sheet) }
.unlimited strong { display: block; color: var(--loss) }

.figures { display: flex; flex-wrap: wrap; gap: 0.5rem 1.25rem; justify-content: space-between }
.figures > div { display: block }
.figures dd { font-size: 1.5rem; font-weight: 650; letter-spacing: -0.02em }

.break-evens { display: flex; flex-wrap: wrap; gap: 0.4rem; align-items: center }
.break-evens dt { margin-right: 0.25rem }
.break-evens dd { padding: 0.1rem 0.6rem; border: 1px solid var(--border); border-radius: 1rem; background: var(--paper); font-weight: 600 }

.trade::before { content: ""; display: inline-block; width: 0.5rem; height: 0.5rem; margin-right: 0.45rem; border-radius: 50%; background: var(--gain) }
.trade.sale::before { border-radius: 1px; background: var(--loss) }

.tick { display: flex; gap: 0.5rem; align-items: center; font: inherit; color: inherit; white-space: normal; cursor: pointer }
.ticket tr:has(.unticked) td { color: var(--muted-foreground); text-decoration: line-through }
.positions { outline: none }
.left-out { display: flex; flex-wrap: wrap; gap: 0.5rem; align-items: center; justify-content: space-between; margin-top: 0.75rem }

.totals { display: grid; grid-template-columns: 1fr; gap: 0.25rem }
.totals > div { display: flex; gap: 1rem; justify-content: space-between }
.totals > div:last-child > * { color: inherit; font-size: 1rem; font-weight: 650 }

@media (width < 44rem) {
  .positions :is(th, td):not(:first-child) { padding-inline-start: 0 }
}
