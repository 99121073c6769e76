.portrait {
  display: block;
  flex: none;
  width: var(--portrait-size, 4rem);
  height: var(--portrait-size, 4rem);
  border: 2px solid var(--gold);
  border-radius: 50%;
  background: var(--backdrop);
}

.of-masha { --backdrop: #bfe0dc; --clothes: #fff6df; --headwear: #cf2f35; --hair: #e09a2f }
.of-grisha { --backdrop: #edc575; --clothes: #27579f; --headwear: #41302c; --hair: #8a441c }
.of-zoya { --backdrop: #9b2a33; --clothes: #2c6b4a; --headwear: #241a2b; --hair: #c9c5c5 }
.of-friends { --backdrop: #f0dcae }
.first { --clothes: #d8343a; --headwear: #a51c27; --hair: #5b2f17 }
.second { --clothes: #3471cc; --headwear: #1f4a96; --hair: #e09a2f }

.clothes { fill: var(--clothes) }
.headwear { fill: var(--headwear) }
.hair { fill: var(--hair) }
.skin { fill: #ffe0c0 }
.cheek { fill: #f2766b; opacity: 0.55 }
.pearls { fill: none; stroke: #ffd873; stroke-width: 3; stroke-linecap: round; stroke-dasharray: 0 6.5 }
.braids { fill: none; stroke: var(--hair); stroke-width: 9; stroke-linecap: round; stroke-dasharray: 0 7 }
.line { fill: none; stroke: #4a2412; stroke-width: 1.8; stroke-linecap: round }
.mouth { stroke: #b51d29; stroke-width: 2.4 }
.glasses { stroke-width: 1.2 }

.eyes { fill: #2b130c; transform-origin: 50px 53px; animation: blink 5s infinite }
.of-grisha .eyes { animation-duration: 6.3s }
.of-zoya .eyes { animation-duration: 8.2s }

@keyframes blink { 0%, 96%, 100% { scale: 1 1 } 98% { scale: 1 0.1 } }
