.preview {
  --doll-unit: clamp(4px, min(0.95vh, 0.65vw), 9px);
  display: flex;
  align-items: center;
  justify-content: space-evenly;
  min-height: calc(var(--doll-unit) * 21 + 1.3rem);
}

figure { display: grid; justify-items: center; align-content: end; height: calc(var(--doll-unit) * 21 + 1.3rem); margin: 0 }
figcaption, .strength span, .arithmetic, .vacant { color: var(--linen-faint); font-size: 0.8rem }
.vacant { max-width: 12rem; margin: 0; font: italic 1.05rem var(--font-heading); text-align: center }
.strength { display: grid; margin: 0; text-align: center }
.strength b { font-size: 2.4rem; line-height: 1 }
.arithmetic { min-height: 1.2rem; margin: 0; text-align: center }

@media (max-width: 43.75em) {
  .preview { min-height: 0 }
  figure { display: none }
  .strength b { font-size: 1.8rem }
  .arithmetic { grid-area: 3 / 2; min-height: 1rem; line-height: 1rem }
  .vacant { position: absolute; inset: 0 0.8rem 0 5rem; align-content: center; max-width: none }
}

/* On a phone that's held sideways, the strength is beside the mat's name. */
@media (orientation: landscape) and (max-height: 560px), (560px <= width <= 700px) and (max-height: 620px) {
  .preview { justify-content: end; min-height: 0 }
  figure { display: none }
  .strength { display: flex; flex-direction: row-reverse; align-items: baseline; gap: 0.3rem }
  .strength b { font-size: 1.4rem }
  :global(.workbench) > .arithmetic { grid-area: 3 / 1 / auto / -1; min-height: 0.9rem; font-size: 0.68rem; line-height: 0.9rem }
  .vacant { position: absolute; inset: 1.5rem 0.6rem; align-content: center; max-width: none; font-size: 0.95rem }
}

/* The sum is left out where there's no room for it. A touch screen's buttons take more. */
@media (orientation: landscape) and ((max-height: 300px) or (width < 35em) or ((pointer: coarse) and (max-height: 350px))) {
  :global(.workbench) > .arithmetic { display: none }
}

@media (orientation: landscape) and (width < 35em) {
  .strength b { font-size: 1.2rem }
  .strength span { font-size: 0.65rem }
}
