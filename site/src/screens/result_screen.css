.result { display: grid; grid-template-columns: minmax(0, 1fr); justify-items: center; align-content: center; gap: 0.8rem; padding-bottom: 1.5rem; text-align: center }
h2 { margin: 0; outline: none; color: var(--gold); font: 700 clamp(2rem, 6vw, 3rem) / 1 var(--font-heading); overflow-wrap: anywhere }
.summary { margin: 0; font-size: 1.1rem }
.caption { margin: 0 0 -0.5rem; font-size: 0.9rem }
.row { justify-content: center }

.chorus { --doll-unit: min(6px, 1.1vw, 0.7vh); display: flex; align-items: end; gap: 0.3rem; padding-top: 1rem }
.victory .chorus span { transform-origin: bottom; animation: wobble 1.4s calc(var(--order) * 110ms) infinite }

.ledger { width: min(100%, 42rem); border: 1px solid var(--border); border-radius: 0.7rem; background: var(--card) }
.ledger :global(:is(th, td)) { padding: 0.3rem min(0.9rem, 1.4vw); background: var(--card); line-height: 1.25 }
small { display: block; color: var(--muted-foreground); font-size: 0.75rem; white-space: normal }
.up { color: #7fdca4 }
.down { color: #ff9a90 }
