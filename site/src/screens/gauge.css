@reference "../../layouts.css";

/* The count goes below the range if there isn't room for a gap between them. */
.gauge { grid-area: gauge; display: flex; flex-wrap: wrap; align-items: baseline; justify-content: space-between; column-gap: 0.8rem }
p { margin: 0; color: var(--linen-faint); font-size: 0.85rem; white-space: nowrap }
b { color: var(--linen-ink); font-size: 1.25rem }
.fillings { font-size: 0.75rem }
svg { width: 100%; overflow: visible }

.axis { stroke: #b79f7c }
.bar { fill: var(--linen-faint); transform-origin: 0 30px; transition: scale 600ms }
.beaten { fill: var(--win) }
.stronger { fill: var(--thread) }
.marker { fill: currentColor; font-size: 0.6875rem }
.flipped { text-anchor: end }

/* With a larger font, the marker's words hang below the chart. */
.marker text { translate: 0 calc(0.5rem - 8px) }
svg { margin-bottom: calc(1rem - 16px) }

@variant small-chart {
  p { font-size: 0.75rem }
  b { font-size: 1.05rem }
  .marker { font-size: 15px }
}

@variant smallest-chart {
  .marker text { font-size: 21px; translate: 0 7px }
}

@variant no-count {
  .fillings { display: none }
}
