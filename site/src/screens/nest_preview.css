@reference "../../layouts.css";

.preview {
  --doll-unit: clamp(4px, min(0.95vh, 0.65vw), 9px);
  display: flex;
  align-items: center;
  justify-content: space-evenly;
  min-height: calc(var(--doll-unit) * 21 + 1.3rem);
}

figure { display: grid; justify-items: center; align-content: end; height: calc(var(--doll-unit) * 21 + 1.3rem); margin: 0 }
figcaption, .strength span, .arithmetic, .vacant { color: var(--linen-faint); font-size: 0.8rem }
.vacant { max-width: 12rem; margin: 0; font: italic 1.05rem var(--font-heading); text-align: center }
.strength { display: grid; margin: 0; text-align: center }
.strength b { font-size: 2.4rem; line-height: 1 }
.arithmetic { min-height: 1.2rem; margin: 0; text-align: center }

@variant narrow {
  .preview { min-height: 0 }
  figure { display: none }
  .strength b { font-size: 1.8rem }
  .arithmetic { grid-area: 3 / 2; min-height: 1rem; line-height: 1rem }
  .vacant { position: absolute; inset: 0 0.8rem 0 5rem; align-content: center; max-width: none }
}

/* The strength is beside the mat's name. */
@variant flat-packing {
  .preview { justify-content: end; min-height: 0 }
  figure { display: none }
  .strength { display: flex; flex-direction: row-reverse; align-items: baseline; gap: 0.3rem }
  .strength b { font-size: 1.4rem }
  :global(.workbench) > .arithmetic { grid-area: 3 / 1 / auto / -1; min-height: 0.9rem; font-size: 0.68rem; line-height: 0.9rem }
  .vacant { position: absolute; inset: 1.5rem 0.6rem; align-content: center; max-width: none; font-size: 0.95rem }
}

@variant no-sums {
  :global(.workbench) > .arithmetic { display: none }
}

@variant tightest-packing {
  .strength b { font-size: 1.2rem }
  .strength span { font-size: 0.65rem }
}
