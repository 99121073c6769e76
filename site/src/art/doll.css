.varnish { position: absolute; width: 0; height: 0 }

/* --doll-unit is set by whatever holds the dolls. The smallest is half as tall as the largest. */
.doll {
  display: block;
  flex: none;
  width: calc(var(--doll-unit, 5px) * (6 + var(--size)));
  max-width: none;
  aspect-ratio: 2 / 3;
  overflow: visible;
  user-select: none;
}

.shadow { fill: #1a0500; opacity: 0.22 }
.dress { fill: var(--paint) }
.scarf { fill: var(--paint-dark) }
.sheen { stroke: #2b130c; stroke-width: 1.2; stroke-linejoin: round }
.rim { fill: #3d2010; stroke: #e8c48a; stroke-width: 3 }
.apron { fill: #fff6df }
.trim { fill: none; stroke: var(--paint-trim); stroke-width: 2 }
.knot, .emblem { fill: var(--paint-trim); fill-rule: evenodd }
.dots { fill: none; stroke: var(--paint-trim); stroke-width: 2.4; stroke-linecap: round; stroke-dasharray: 0 6 }

.skin { fill: #ffe6c9 }
.hair { fill: #5b2f17 }
.hair.fair { fill: #e09a2f }
.hair.gray { fill: #b9b4b4 }
.cheek { fill: #f2766b; opacity: 0.6 }
.eye { fill: #2b130c }
.lips { fill: #c2202c }
.line { fill: none; stroke: #5b2f17; stroke-width: 2; stroke-linecap: round }
.line.thin { stroke-width: 1.3 }

text { fill: var(--paint-ink); font: 800 37px var(--font-sans); text-anchor: middle }

.lid { transform-origin: 50px 88px; transition: transform 450ms cubic-bezier(0.3, 1.7, 0.5, 1) }
.open .lid { transform: translate(-2px, -15px) rotate(-9deg) }

.unknown path { fill: #4a2c1a14; stroke: #8a6f55; stroke-width: 2.5; stroke-dasharray: 6 6 }
.unknown text { fill: #8a6f55; font-size: 52px }

.shell { fill: var(--paint) }
.glass { stroke: #2b130c; stroke-width: 1; vector-effect: non-scaling-stroke }
