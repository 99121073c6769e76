.gauge { grid-area: gauge; display: grid; grid-template-columns: auto auto; align-items: baseline; justify-content: stretch }
p { margin: 0; color: var(--linen-faint); font-size: 0.85rem; white-space: nowrap }
b { color: var(--linen-ink); font-size: 1.25rem }
.fillings { font-size: 0.75rem; text-align: end }
svg { grid-column: 1 / -1; width: 100%; overflow: visible }

.axis { stroke: #b79f7c }
.bar { fill: var(--linen-faint); transform-origin: 0 30px; transition: scale 600ms }
.beaten { fill: var(--win) }
.stronger { fill: var(--thread) }
.marker { fill: var(--linen-ink); font-size: 11px }
.flipped { text-anchor: end }

@media (max-width: 850px), (max-height: 620px) {
  p { font-size: 0.75rem }
  b { font-size: 1.05rem }
  .fillings { display: none }
  .marker { font-size: 15px }
}

/* The chart is at its smallest on a phone that's held sideways. */
@media (min-width: 560px) and (max-width: 950px) and (max-height: 620px) {
  .marker text { font-size: 21px; translate: 0 7px }
}

@media (min-width: 1280px) {
  .fillings { display: block }
}
