.preview {
  --doll-unit: clamp(4px, min(0.95vh, 0.65vw), 9px);
  display: flex;
  align-items: center;
  justify-content: space-evenly;
  min-height: calc(var(--doll-unit) * 21 + 1.3rem);
}

figure { display: grid; justify-items: center; align-content: end; height: calc(var(--doll-unit) * 21 + 1.3rem); margin: 0 }
figcaption, .strength span, .arithmetic, .vacant { color: var(--linen-faint); font-size: 0.8rem }
.vacant { max-width: 12rem; margin: 0; font: italic 1.05rem var(--font-heading); text-align: center }
.strength { display: grid; margin: 0; text-align: center }
.strength b { font-size: 2.4rem; line-height: 1 }
.arithmetic { min-height: 1.2rem; margin: 0; text-align: center }

@media (max-width: 700px) {
  .preview { min-height: 0 }
  figure { display: none }
  .strength b { font-size: 1.8rem }
  .arithmetic { grid-area: 3 / 2; min-height: 1rem; line-height: 1rem }
  .vacant { position: absolute; inset: 0 0.8rem 0 5rem; align-content: center; max-width: none }
}
