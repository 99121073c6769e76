/* Red velvet, with a gold fringe along the top and a shadow where its two halves meet. */
.curtain {
  display: grid;
  grid-template-columns: minmax(0, auto);
  place-content: center;
  margin-bottom: 0.7rem;
  padding: 1.6rem 0.8rem 0.8rem;
  border-radius: 0.5rem;
  background:
    linear-gradient(var(--gold), #b9832c) top / 100% 6px no-repeat,
    radial-gradient(circle at 50% 0, #b9832c 9px, #0000 10px) 50% 6px / 20px 10px repeat-x,
    linear-gradient(90deg, #0000 48.5%, #000a 50%, #0000 51.5%),
    linear-gradient(#0006, #0000 30% 65%, #0008),
    linear-gradient(90deg, #4d0b12, #9c1f28 45%, #b3303a 55%, #4d0b12) 50% 0 / clamp(2.6rem, 6vw, 5rem) 100%;
  box-shadow: 0 10px 24px #0007;
}

.notice {
  display: grid;
  gap: clamp(0.5rem, 2.5vh, 1.1rem);
  padding: clamp(0.8rem, 5vh, 2.4rem) clamp(1rem, 5vw, 3rem);
  border: 2px solid var(--gold);
  border-radius: 1rem;
  background: var(--card);
  box-shadow: 0 10px 30px #0009;
  text-align: center;
  overflow-wrap: anywhere;
}

h2 { margin: 0; outline: none; color: var(--gold); font: italic 700 clamp(1.5rem, 5vmin, 2.4rem) / 1.15 var(--font-heading); text-wrap: balance }
p { margin: 0; color: var(--muted-foreground); text-wrap: balance }
.row { justify-content: center }
button { min-height: 2.9rem; padding-inline: 1.3rem; font-size: 1.05rem }
