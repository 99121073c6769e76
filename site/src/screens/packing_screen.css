@reference "../../layouts.css";

.packing { display: grid; grid-template-rows: 1fr auto auto; gap: 0.8rem; outline: none }
.workbench { display: grid; grid-template: auto 1fr auto auto / minmax(0, 1fr); gap: 0.2rem }
.lineup { --doll-unit: clamp(3px, min(0.66vh, 0.42vw), 5.5px) }

.pick { padding: 0; border-radius: 1rem; background: none; cursor: grab; touch-action: none; transition: translate 150ms }
.pick:hover { translate: 0 -4px }
.pick[aria-pressed="true"] { z-index: 1; translate: 0 -12px; filter: drop-shadow(0 0 8px #ffcf5c) }
.packing:has(.carried) .pick[aria-pressed="true"] { opacity: 0.3; translate: none; filter: none }
.carried { --doll-unit: 6px; position: fixed; z-index: 5; translate: -50% -60%; rotate: 6deg; pointer-events: none }
.lineup .pick { animation: drop-in 350ms cubic-bezier(0.3, 1.5, 0.5, 1) }

.landing {
  position: absolute;
  inset: 0;
  display: grid;
  place-items: start end;
  justify-content: end;
  padding: 1.2rem 0.8rem;
  border-radius: 0.5rem;
  outline: 2px dashed var(--gold);
  outline-offset: 3px;
  background: none;
}

.landing span { padding: 0.2rem 0.7rem; border-radius: 1rem; background: var(--linen-ink); color: #fff; font-weight: 600 }
.landing:enabled:is(:hover, :focus-visible) { outline-style: solid; background: #ffc94d33 }
.landing:disabled { outline: none; background: #1b0d1070; opacity: 1 }

.hand {
  --doll-unit: clamp(4px, min(0.75vh, 0.75vw), 7px);
  position: relative;
  display: flex;
  flex-wrap: wrap;
  align-items: end;
  justify-content: center;
  gap: 0.4rem;
  min-height: calc(var(--doll-unit) * 21 + 1.4rem);
  padding: 0.6rem;
  border: 1px solid var(--border);
  border-radius: 1rem;
  background: #0003;
}

.hand p { align-self: center; margin: 0 }
.take-back { position: absolute; top: 0.5rem; right: 0.5rem }

@keyframes drop-in { from { opacity: 0; transform: translateY(-2rem) } }

@variant narrow {
  .packing { gap: 0.5rem }
  .workbench { grid-template: auto 1fr auto / 4.2rem minmax(0, 1fr); gap: 0 }
  .lineup { --doll-unit: clamp(2.7px, 0.39vh, 4px); grid-area: 1 / 2 / span 2; align-self: center }
  .landing { place-items: end; padding: 0.55rem; font-size: 0.8rem; outline-offset: 1px }
  .workbench:has(.landing) :global(.arithmetic) { visibility: hidden }
  .hand { --doll-unit: 3.3px; gap: 0.2rem 0.6rem; min-height: 5.5rem; padding: 0.4rem }
  .prompt { justify-content: space-between; gap: 0.3rem }
  .prompt > p { flex-basis: 100% }
  .prompt button { padding-inline: 0.5rem; font-size: 0.9rem }

  /* "Undo" shares the upper row, so the other buttons stay where they are when it appears. */
  .prompt:has(.undo) > p { flex-basis: calc(100% - 6rem) }
}

@variant flat-packing {
  .packing { gap: 0.3rem }
  .mats { grid-template-columns: repeat(3, minmax(0, 1fr)); gap: 0.4rem }
  .workbench { grid-template: 1.5rem 1fr auto / auto minmax(0, 1fr); gap: 0; padding: 0.5rem 0.4rem }
  .lineup { --doll-unit: clamp(2px, min(2vh - 3.5px, 0.48vw), 4.5px); grid-area: 2 / 1 / auto / -1; align-self: center }
  .landing { place-items: end center; justify-content: center; padding: 0.5rem 0; font-size: 0.8rem; outline-offset: 1px }
  .workbench:has(.landing) :global(.arithmetic) { visibility: hidden }

  .hand {
    --doll-unit: clamp(2.6px, min(1vh, 0.6vw), 5px);
    flex-wrap: nowrap;
    gap: 0.4rem;
    min-height: calc(var(--doll-unit) * 21 + 0.6rem + 4px);
    padding: 0.3rem;
  }

  .take-back { top: -0.5rem; height: 1.9rem; min-height: 0; padding-block: 0; font-size: 0.85rem }
  .prompt { flex-wrap: nowrap; gap: 0.2rem; margin-top: 0; padding-block: 0.25rem }
  .prompt > p, .prompt:has(.undo) > p { flex-basis: 0; font-size: 0.8rem; line-height: 1.15 }
  .prompt button { padding-inline: 0.5rem; font-size: 0.85rem }
}

/* The bar's words need the icons' room. */
@variant tight-packing {
  .prompt button :global(svg) { display: none }
}
