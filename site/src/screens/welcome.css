@reference "../../layouts.css";

.welcome {
  display: grid;
  justify-items: center;
  align-content: center;
  gap: 0.75rem;
  padding: 0.5rem 1rem 2rem;
  text-align: center;
}

.family { --doll-unit: min(8.5px, 1vw, 1.1vh); display: flex; align-items: end; gap: 0.5vw }

.family span {
  transform-origin: bottom;
  animation: step-out 550ms calc(var(--order) * 130ms) backwards cubic-bezier(0.3, 1.4, 0.5, 1);
}

.family span:hover > :global(svg) { transform-origin: bottom; animation: wobble 700ms }

@keyframes step-out { from { opacity: 0; transform: translateX(-80%) scale(0.7) } }

h1 { margin: 0; color: var(--gold); font-size: clamp(2.1rem, 7vw, 4rem); line-height: 1.1 }
h1 em { color: var(--linen); font-weight: 400 }
h2 { margin: 0.75rem 0 0; color: var(--gold); font: italic 1.35rem var(--font-heading) }
.pitch { max-width: 40rem; margin: 0; font-size: 1.1rem }

.rivals { display: grid; grid-template-columns: repeat(4, minmax(0, 16rem)); gap: 1rem }

.rival, .friend {
  --portrait-size: 5.5rem;
  display: grid;
  justify-items: center;
  align-content: start;
  gap: 0.25rem;
  padding: 1rem;
  border: 1px solid var(--border);
  border-radius: 1rem;
  background: var(--card);
  text-align: center;
  white-space: normal;
  transition: translate 150ms, border-color 150ms;
}

:is(.rival, .friend):hover { translate: 0 -4px; border-color: var(--gold) }
.rivals strong { font: 700 1.3rem var(--font-heading) }
.temper { color: var(--gold); font-size: 0.75rem; letter-spacing: 0.12em; text-transform: uppercase }
.habits { color: var(--muted-foreground); font-size: 0.9rem }
.record { color: var(--gold); font-size: 0.85rem }

@variant rivals-list {
  .pitch { font-size: 1rem }
  .rivals { grid-template-columns: 1fr; gap: 0.6rem }

  .rival, .friend {
    --portrait-size: 4.5rem;
    grid-template-columns: auto 1fr;
    justify-items: start;
    gap: 0 0.9rem;
    padding: 0.7rem;
    text-align: start;
  }

  :is(.rival, .friend) > :global(svg) { grid-row: span 4; align-self: center }
}
