@reference "../../layouts.css";

.scoreboard { grid-area: score; display: grid; grid-template-columns: minmax(0, max-content) minmax(0, 1fr) minmax(0, max-content); align-items: center; gap: 0.7rem }
.purse { display: flex; align-items: baseline; gap: 0.4rem; margin: 0; font: 700 1.1rem var(--font-heading); white-space: nowrap }
.purse:last-child { flex-direction: row-reverse }
.purse bdi { overflow: hidden; text-overflow: ellipsis }
.purse b { flex: none; min-width: 2ch; color: var(--gold); font: 700 1.5rem/1 var(--font-sans); text-align: center }

@variant small-words {
  .scoreboard { gap: 0.3rem }
  .purse { gap: 0.25rem; font-size: 0.9rem }
  .purse b { font-size: 1.2rem }
}
