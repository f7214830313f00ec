/* A finger scrolls the page from the chart's background, and drags from a grip. */
#payoff { touch-action: pan-y; outline: none }
#drag-focus { position: fixed; top: 0; outline: none }
#payoff.dragging, #payoff.dragging .grip { cursor: grabbing }

.grip {
  position: absolute;
  display: grid;
  place-items: center;
  width: 40px;
  height: 40px;
  min-height: 0;
  padding: 0;
  translate: -50% -50%;
  border-radius: 50%;
  background: none;
  outline-offset: -4px;
  cursor: grab;
  touch-action: none;
  transition: none;
}
.grip::before {
  content: "";
  box-sizing: border-box;
  width: 17px;
  height: 17px;
  border: 3px solid var(--drawn);
  border-radius: 50%;
  background: var(--sheet);
}
.grip.tilts { cursor: ns-resize }
.grip.tilts::before { width: 14px; height: 14px; border-radius: 2px; rotate: 45deg }
.grip:is(:hover, .selected)::before { box-shadow: 0 0 0 6px color-mix(in srgb, var(--drawn) 22%, transparent) }
.grip.selected::before { background: var(--drawn) }

.inspector {
  display: flex;
  flex-wrap: wrap;
  gap: 0.4rem 1rem;
  align-items: center;
  min-height: 2.9rem;
  margin-bottom: 0.75rem;
  padding-bottom: 0.6rem;
  border-bottom: 1px solid var(--border);
}
.inspector p { flex: 1 1 10rem; margin: 0 }
.inspector label { display: flex; gap: 0.35rem; align-items: center; font-weight: 400 }
.inspector input { width: 6.5rem; min-height: 2rem; padding-block: 0 }

.shapes { display: flex; gap: 0.4rem; align-items: center; padding: 3px 0 0.75rem; overflow-x: auto }
.shapes > * { flex: none }
.shapes button { background: var(--sheet) }
.shapes svg { width: 1.6rem; height: 1.1rem }
.shapes polyline { fill: none; stroke: var(--drawn); stroke-width: 1.75; vector-effect: non-scaling-stroke }

.hairline, .readout, .new-corner { position: absolute; pointer-events: none }
.hairline { height: 100%; border-left: 1px dashed var(--muted-foreground) }

.price-slider {
  position: absolute;
  inset: auto -8px 0;
  width: calc(100% + 16px);
  max-width: none;
  margin: 0;
  translate: 0 50%;
  pointer-events: none;
}
.price-slider:not(:focus) { opacity: 0 }

#payoff:has(.new-corner) { cursor: copy }
.new-corner { width: 17px; height: 17px; translate: -50% -50%; border: 2px dotted var(--drawn); border-radius: 50%; background: var(--sheet) }

.readout {
  inset: 0.25rem auto auto 0.5rem;
  display: grid;
  grid-template-columns: auto minmax(3.5rem, auto);
  gap: 0 0.75rem;
  margin: 0;
  padding: 0.4rem 0.6rem;
  border: 1px solid var(--border);
  border-radius: 0.5rem;
  background: color-mix(in srgb, var(--sheet) 90%, transparent);
  font-size: 0.8rem;
}
.readout.on-right { inset: 0.25rem 0.5rem auto auto }
.readout dd { margin: 0; font-weight: 650; text-align: end }
