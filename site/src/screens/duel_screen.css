@reference "../../layouts.css";

.duel {
  display: grid;
  grid-template: auto 1fr / minmax(0, 1fr);
  gap: 0.8rem;
  width: 100%;
  max-width: max(84rem, 165vh);
  margin-inline: auto;
  padding: 0.7rem 1.2rem 0;
}

header {
  --portrait-size: 4.4rem;
  display: grid;
  grid-template: "face talk round tools" 1fr "face score score score" auto / auto minmax(0, 1fr) auto auto;
  align-items: center;
  gap: 0.2rem 0.8rem;
}

header > :global(svg) { grid-area: face }
h1 { grid-area: round; margin: 0; color: var(--gold); font: italic 700 1.15rem var(--font-heading); letter-spacing: 0 }
.tools { grid-area: tools; display: flex }

.speech {
  grid-area: talk;
  justify-self: start;
  margin: 0;
  padding: 0.3rem 0.9rem;
  border-radius: 1rem 1rem 1rem 0.15rem;
  background: var(--linen);
  color: var(--linen-ink);
  font: italic 1.1rem/1.2 var(--font-heading);
  transform-origin: left bottom;
  animation: speak 300ms cubic-bezier(0.3, 1.4, 0.5, 1);
}

.billing { grid-area: talk; margin: 0; font: italic 700 1.3rem/1.2 var(--font-heading); overflow-wrap: anywhere }

@keyframes speak { from { opacity: 0; scale: 0.7 } }

@variant narrow {
  .duel { gap: 0.5rem; padding: 0.4rem 0.5rem 0 }

  header {
    --portrait-size: 3.4rem;
    grid-template: "face round tools" auto "face talk talk" minmax(2.5rem, auto) "score score score" auto / auto 1fr auto;
    gap: 0 0.5rem;
  }

  .speech { padding: 0.15rem 0.6rem; font-size: 0.95rem }
  .billing { font-size: 1.1rem }
}

/* However far a round is scrolled, the purses stay in view. */
.in-round > header { position: sticky; top: -2rem; z-index: 2; background: var(--lacquer) fixed var(--background) }

/* Where it usually has to be scrolled, so does the whole header. --header-room is what it covers. */
@variant pinned-header {
  .in-round { --header-room: 5rem }
  .in-round > header { top: 0; background: var(--background) }
}

/* Over cards, the rest of the header scrolls away. Something sticky stays within its area
   of the grid, so the scoreboard's area runs down the whole table. */
@variant cards {
  .in-round {
    --header-room: 2rem;
    grid-template: "face round tools" auto "face talk talk" minmax(2.5rem, auto) "score score score" 1.75rem "table table table" 1fr / auto minmax(0, 1fr) auto;
    gap: 0 0.5rem;
  }

  .in-round > header { display: contents }
  .in-round > header > :global(*) { align-self: center }
  .in-round > :global(.round) { grid-area: table }

  .in-round > header > :global(.scoreboard) {
    position: sticky;
    top: 0;
    z-index: 2;
    grid-row: score / table;
    align-self: start;
    padding-block: 0.2rem;
    background: var(--background);
  }
}

/* The header is two thin rows. */
.duel {
  @variant thin-header {
    gap: 0.2rem;
    padding: 0 0.5rem;

    & > header {
      --portrait-size: 2.8rem;
      grid-template: "face talk round tools" auto "face score score tools" auto / auto minmax(0, 1fr) auto auto;
      gap: 0 0.5rem;
      padding-block: 0.2rem;
    }
  }
}

@variant strips {
  .duel { --header-room: 4rem }
}

@variant small-header-words {
  .duel { --header-room: 3.5rem }
  h1 { font-size: 0.95rem }
  .speech { padding: 0.15rem 0.6rem; font-size: 0.85rem }
  .billing { font-size: 0.95rem }
}

/* Between rounds it's tighter still, to leave room for the packing. */
@variant tight-packing {
  .duel:not(.in-round) > header { gap: 0 0.3rem; padding-bottom: 0 }
  .duel:not(.in-round) :is(h1, .speech, .billing) { font-size: 0.8rem; line-height: 1.1 }
}
