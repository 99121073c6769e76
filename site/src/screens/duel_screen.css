.duel {
  display: grid;
  grid-template: auto 1fr / minmax(0, 1fr);
  gap: 0.8rem;
  width: 100%;
  max-width: 84rem;
  max-height: 66rem;
  margin-inline: auto;
  padding: 0.7rem 1.2rem 0;
}

header {
  --portrait-size: 4.4rem;
  display: grid;
  grid-template: "face talk round tools" 1fr "face score score score" auto / auto minmax(0, 1fr) auto auto;
  align-items: center;
  gap: 0.2rem 0.8rem;
}

header > :global(svg) { grid-area: face }
h1 { grid-area: round; margin: 0; color: var(--gold); font: italic 700 1.15rem var(--font-heading); letter-spacing: 0 }
.tools { grid-area: tools; display: flex }

.speech {
  grid-area: talk;
  justify-self: start;
  margin: 0;
  padding: 0.3rem 0.9rem;
  border-radius: 1rem 1rem 1rem 0.15rem;
  background: var(--linen);
  color: var(--linen-ink);
  font: italic 1.1rem/1.2 var(--font-heading);
  transform-origin: left bottom;
  animation: speak 300ms cubic-bezier(0.3, 1.4, 0.5, 1);
}

@keyframes speak { from { opacity: 0; scale: 0.7 } }
