.amber { fill: #f08a1c; stroke: #7a3405; stroke-width: 0.8 }
.glint { fill: #ffe9ad }
.pile { width: 100%; height: 100%; overflow: visible }
.pile .bead { animation: toss 450ms ease-out }

@keyframes toss { from { opacity: 0; transform: translateY(-30px) scale(1.8) } }

.abacus { width: 100%; min-width: 0; overflow: visible }
.abacus .bead { transition: translate 600ms cubic-bezier(0.4, 0, 0.2, 1) }
.wire { stroke: #8d6a45; stroke-width: 1 }
.staked .amber { fill: #cdbb9a }
