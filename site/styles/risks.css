.risks { grid-column: 1 / -1 }
.risks ul { display: grid; grid-template-columns: repeat(auto-fill, minmax(min(17rem, 100%), 1fr)); gap: 1rem 1.5rem; margin: 0; padding: 0 }
.risks li { display: flex; flex-direction: column; gap: 0.15rem; margin: 0; padding-top: 0.5rem; border-top: 3px solid var(--border) }
.risks li span { color: var(--muted-foreground) }
.risks [data-tone="caution"] { border-color: var(--built) }
.risks [data-tone="danger"] { border-color: var(--loss); color: var(--loss) }
