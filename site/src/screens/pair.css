@reference "../../layouts.css";

/* ---- Columns, and all that the other layouts leave alone ---- */

.pair {
  --doll-unit: clamp(3.6px, min(0.68vh, 0.46vw), 7px);
  display: grid;
  grid-template:
    "name owner" auto
    "theirs theirs" 1fr
    "gauge gauge" auto
    "stakes stakes" auto
    "yours yours" 1fr
    "strength strength" auto
    "moves moves" 2.6rem / auto minmax(0, 1fr);
  align-items: center;
  transition: box-shadow 300ms, filter 300ms;

  /* A stamp comes down at twice its size, and a phone would widen the page to fit it. */
  overflow-x: clip;
}

.pair.spotlit { box-shadow: 0 0 0 3px var(--gold), 0 0 32px 4px #ffbf4780 }
.pair.folded:not(.spotlit) { filter: brightness(0.8) }

p { margin: 0 }
.friendly p { overflow-wrap: anywhere }
.pair > :global(h2) { grid-area: name }
.owner { grid-area: owner; color: var(--linen-faint); font-size: 0.8rem; text-align: end }
.theirs { grid-area: theirs; padding-top: 0.7rem }
.yours { grid-area: yours }
.own-strength { grid-area: strength; color: var(--linen-faint); font-size: 0.85rem; text-align: center }
.owner b, .own-strength b, .pot b { color: var(--linen-ink); font-size: 1.25rem }

/* The shared table has no chart, and treats both nests alike. */
.shared {
  --line-room: 2rem;
  grid-template:
    "name" auto
    "owner" var(--line-room)
    "theirs" 1fr
    "stakes" auto
    "yours" 1fr
    "strength" var(--line-room)
    "moves" 2.6rem / minmax(0, 1fr);
}

.shared .owner { margin: 0; font-size: 0.85rem; text-align: center }
.shared .lineup { padding-top: 0.5rem }

/* A range may go below its owner's name, and stays clear of an opened doll's lifted head. */
.shared:has(.could-be) { --line-room: minmax(2rem, auto) }
.shared p:has(.could-be) { margin-bottom: 0.2rem; line-height: 1.15 }
.could-be { white-space: nowrap }
.could-be strong { color: var(--linen-ink); font-size: 1.05rem; line-height: 1 }

.own-strength small { margin-left: 0.5rem; color: inherit; font-size: 0.72rem }
.place { transition: opacity 400ms }
.secret { opacity: 0.5 }
.mystery { margin-bottom: calc(1.15rem + 2px) }
.hollow { align-self: center; padding-left: 0.6rem; color: var(--thread); font: italic 1.05rem var(--font-heading) }
.emerging { animation: emerge 600ms cubic-bezier(0.3, 1.2, 0.5, 1) }

.stakes { grid-area: stakes; display: flex; align-items: center; justify-content: center; gap: 0.3rem; height: clamp(2.6rem, 7vh, 4rem) }
.heap { height: 100%; aspect-ratio: 2.5; max-width: 50% }
.pot { color: var(--linen-faint); font-size: 0.85rem; white-space: nowrap }

.verdict {
  padding: 0.25rem 0.9rem;
  border-radius: 0.3rem;
  background: var(--linen-faint);
  color: #fff;
  font-weight: 700;
  line-height: 1;
  rotate: -2deg;
  animation: stamp 350ms ease-in;
}

.verdict.won { background: var(--win) }
.verdict.lost { background: var(--thread) }

.moves { grid-area: moves; display: flex; align-items: center; gap: 0.3rem; margin-top: 0.3rem }
.moves button { min-height: 2.3rem; padding: 0 0.6rem; border: 0; border-radius: 2rem; font-weight: 700 }
.moves button:focus-visible { outline: 2px solid var(--linen-ink); outline-offset: 2px }
.moves button:enabled:hover { filter: brightness(1.12); translate: 0 -1px }
.moves button:disabled { opacity: 0.35 }
.moves .open { gap: 0.25rem; margin-right: auto; background: var(--linen-ink); color: #fff }
.moves .open small { color: #ffcf7d }
.moves .fold { flex: 1; background: #dcc9a3; color: var(--linen-ink) }
.moves .call { flex: 1; background: var(--thread); color: #fff }
.bluff { flex: 1; color: var(--thread); font: italic 700 1.2rem var(--font-heading); text-align: center; animation: stamp 350ms ease-in }
.caption { color: var(--linen-faint); font-size: 0.8rem }

.moves .stake {
  flex: 0 1 auto;
  width: 2.3rem;
  min-width: 0;
  padding: 0;
  background: radial-gradient(circle at 35% 28%, #ffe9ad, #f5a032 45%, #d97410);
  box-shadow: 0 2px 3px #5a280566;
  color: #3d1a02;
  font-size: 1.05rem;
}

@keyframes emerge {
  from { opacity: 0; transform: translate(-90%, -5%) scale(0.6) }
  45% { opacity: 1; transform: translate(-45%, -30%) rotate(10deg) }
}

@keyframes stamp { from { opacity: 0; scale: 2.2 } }

@variant slim-mats {
  .pair { padding-inline: 0.45rem }
  .own-strength small { display: none }
  .moves .open :global(svg) { display: none }
  .moves { gap: 0.15rem; font-size: 0.85rem }
  .moves .stake { width: 2rem; min-height: 2rem }
}

/* ---- Cards and strips, in which the two nests face each other from the left and right ---- */

@variant stacked {
  .shared :is(.owner, .own-strength) { line-height: 1.1 }
  .owner { line-height: 1 }
  .yours { align-self: stretch; padding-left: 0.4rem; border-left: 1px dashed #b79f7c }
  .verdict { padding-inline: 0.5rem; line-height: 1.2 }
  .moves .open :global(svg) { display: block }
  .moves .stake { min-height: 2.3rem }

  /* If a range wrapped only as it changed, it could push the mat's buttons out of view. */
  .could-be { display: block }
}

@variant cards {
  .pair {
    --doll-unit: 2.9px;
    grid-template:
      "name owner . strength" auto
      "theirs theirs . yours" auto
      "gauge gauge . stakes" auto
      "moves moves moves moves" auto / auto minmax(0, 1fr) 0.7rem calc(50% - 0.35rem);
  }

  .shared {
    grid-template:
      "name stakes stakes stakes" auto
      "owner owner . strength" minmax(1.3rem, auto)
      "theirs theirs . yours" auto
      "moves moves moves moves" auto / auto minmax(0, 1fr) 0.7rem calc(50% - 0.35rem);
  }

  .owner { margin-left: 0.3rem }
  .theirs { padding-top: 0.4rem }
  .stakes { height: 2.4rem }
  .moves { gap: 0.4rem; margin-top: 0.1rem }
  .moves .stake { width: 2.5rem }
}

/* This leaves just room for a mat above friends' buttons. */
@variant short-cards {
  .shared:has(.could-be) { --doll-unit: 2.4px; padding-block: 0.4rem 0.5rem }
  .shared:has(.could-be) .stakes { height: 1.6rem }
}

@variant strips {
  .pair {
    --doll-unit: clamp(2.5px, min(0.7vh, 0.36vw), 0.25rem);
    grid-template:
      "name owner gauge strength moves" auto
      "theirs theirs gauge yours moves" 1fr
      "theirs theirs stakes yours moves" auto / 4.4rem minmax(0, 2fr) minmax(6.6rem, 2.6fr) minmax(0, 3.3fr) 10rem;
    column-gap: 0.4rem;
    padding-block: 0.5rem 0.4rem;
  }

  .shared {
    grid-template:
      "owner name strength moves" auto
      "theirs stakes yours moves" 1fr / minmax(0, 3fr) minmax(6.6rem, 2fr) minmax(0, 3fr) 10rem;
  }

  .shared > :global(h2) { justify-self: center }
  .shared .lineup { padding: 0.3rem 0 0; border: 0 }
  .owner { margin: 0; text-align: start }
  .own-strength { line-height: 1.2 }
  .theirs { padding-top: 0.2rem }
  .stakes { height: 1.8rem }
  .stakes:has(.verdict) { height: auto }
  .verdict { padding-block: 0.1rem }
  .moves { flex-wrap: wrap; justify-content: end; gap: 0.3rem; margin: 0 }
  .moves .open { flex-basis: 100% }
  .moves .stake { width: 2.3rem }
}

@variant small-words {
  .shared :is(.owner, .own-strength), .verdict { font-size: 0.8rem }
  .owner { font-size: 0.7rem }
  .owner b, .own-strength b, .pot b { font-size: 1.05rem }
  .own-strength small { display: none }
  .hollow { font-size: 0.9rem }
  .moves { font-size: 0.85rem }
}

/* ---- Where a mat comes to rest ----
   A mat or a button that's scrolled to, by the page or by Tab, stops this far clear of the purses
   and of the bar. `bring_into_view` scrolls further only if the bar still covers the mat's buttons. */

.pair, .moves button { scroll-margin: var(--header-room, 0.5rem) 0 var(--prompt-room) 0 }
.pair { --prompt-room: clamp(3rem, 100vh - 36rem, 5.5rem) }
@variant cards { .pair { --prompt-room: clamp(3rem, 100vh - 17rem, 7.5rem) } }
@variant short-cards { .shared { --prompt-room: 6.4rem } }
@variant strips { .pair { --prompt-room: 3.6rem } .friendly { --prompt-room: 4.8rem } }
