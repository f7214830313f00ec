@import "stet/look";
@import "./styles/charts.css";
@import "./styles/ticket.css";
@import "./styles/editing.css";
@import "./styles/comparison.css";
@import "./styles/quotes.css";
@import "./styles/risks.css";
@import "./styles/working.css";

@palette { color: #3346d3; gray: warm }

:root {
  --font-heading: "Iowan Old Style", Charter, "Bitstream Charter", Georgia, serif;
  --paper: light-dark(#f6f3ec, #151412);
  --sheet: light-dark(#fffefb, #1e1d1a);
  --drawn: light-dark(#3346d3, #b9c2ff);
  --built: light-dark(#f2b134, #a86f0c);
  --gain: light-dark(#0e7550, #5fd0a0);
  --loss: light-dark(#bb2d2d, #ff8f85);
}

html, body { background: var(--paper) }

.page {
  max-width: 90rem;
  margin: 0 auto;
  padding: 1rem clamp(0.5rem, 2vw, 1.75rem) 3rem;
  font-variant-numeric: tabular-nums;
}

.panel h2 { margin: 0; font-size: 1.2rem }

.masthead { display: flex; flex-wrap: wrap; gap: 0.5rem 1rem; align-items: center; margin-bottom: 0.75rem }
.masthead hgroup { display: flex; flex-flow: row wrap; gap: 0 1rem; align-items: baseline; margin-right: auto }
.masthead h1 { margin: 0; font-size: 1.8rem }

main { display: grid; grid-template-columns: minmax(0, 1fr); gap: 1rem }

.panel {
  min-width: 0;
  padding: 1rem clamp(0.6rem, 2vw, 1.25rem);
  border: 1px solid var(--border);
  border-radius: 0.8rem;
  background: var(--sheet);
}

.panel tr { --row-background: var(--sheet) }
.panel :is(table, thead, th) { background: var(--sheet) }
.panel > hgroup { margin-bottom: 0.85rem }

.gain { color: var(--gain) }
.loss { color: var(--loss) }

@media (width >= 64rem) {
  main { grid-template-columns: minmax(0, 1fr) 26rem }
}
