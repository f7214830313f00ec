.comparison { grid-column: 1 / -1 }
.ways { display: grid; grid-template-columns: repeat(auto-fit, minmax(14rem, 1fr)); gap: 0.75rem }

.way {
  display: flex;
  flex-direction: column;
  gap: 0.2rem;
  align-items: stretch;
  justify-content: start;
  padding: 0.85rem 1rem;
  border: 1px solid var(--border);
  border-radius: 0.6rem;
  text-align: start;
  white-space: normal;
}
.way:hover:enabled { border-color: var(--drawn) }
.way[aria-pressed="true"] {
  border-color: var(--drawn);
  box-shadow: 0 0 0 1px var(--drawn);
  background: color-mix(in srgb, var(--drawn) 6%, transparent);
}
.way:disabled { border-style: dashed; opacity: 0.8 }
.way small:not(.loss) { color: var(--muted-foreground) }
.way-cost { display: flex; flex-wrap: wrap; gap: 0 0.6rem; align-items: center; margin: 0.3rem 0 }
.way-cost b { font-size: 1.4rem }
.way-summary { min-height: 2lh }
.way-sums { padding-top: 0.5rem }
.way-sums span { display: inline-block }
