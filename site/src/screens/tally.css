.chips { display: grid; grid-template-columns: repeat(8, 1fr); gap: 3px; max-width: 18rem }

.token {
  display: grid;
  place-items: center;
  aspect-ratio: 5 / 6;
  border-radius: 50% 50% 40% 40% / 65% 65% 35% 35%;
  box-shadow: inset 0 0 0 1px #ffffff14;
  color: #ffffff26;
  font-size: 0.85rem;
  font-weight: 700;
  transition: background 600ms, color 600ms;
}

.lit { background: var(--paint); color: #fff }
.lit.paint-gold { color: var(--linen-ink) }
p { margin: 0.5rem 0 0; color: var(--muted-foreground); font-size: 0.85rem }

/* Forced colors would draw them all alike, and here the color is what's being said. */
@media (forced-colors: active) {
  .lit { forced-color-adjust: none; box-shadow: inset 0 0 0 1px CanvasText }
  .token:not(.lit) { opacity: 0.25 }
}
