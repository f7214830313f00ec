/* A finger scrolls the page from the chart's background, and drags from a grip. */
#payoff { touch-action: pan-y }
#payoff.dragging, #payoff.dragging .grip { cursor: grabbing }

.grip {
  position: absolute;
  display: grid;
  place-items: center;
  width: 40px;
  height: 40px;
  min-height: 0;
  padding: 0;
  translate: -50% -50%;
  border-radius: 50%;
  background: none;
  outline-offset: -4px;
  cursor: grab;
  touch-action: none;
  transition: none;
}
.grip::before {
  content: "";
  box-sizing: border-box;
  width: 17px;
  height: 17px;
  border: 3px solid var(--drawn);
  border-radius: 50%;
  background: var(--sheet);
}
.grip.tilts { cursor: ns-resize }
.grip.tilts::before { width: 14px; height: 14px; border-radius: 2px; rotate: 45deg }
.grip:is(:hover, .selected)::before { box-shadow: 0 0 0 6px color-mix(in srgb, var(--drawn) 22%, transparent) }
.grip.selected::before { background: var(--drawn) }
