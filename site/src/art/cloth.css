@reference "../../layouts.css";

.cloth {
  --stitches: conic-gradient(var(--thread) 25%, #0000 0 50%, var(--thread) 0 75%, #0000 0);
  position: relative;
  min-width: 0;
  padding: 1.4rem 0.9rem;
  border-radius: 0.5rem;
  background:
    var(--stitches) left 0 top 6px / 8px 8px repeat-x,
    var(--stitches) left 0 bottom 6px / 8px 8px repeat-x,
    repeating-linear-gradient(0deg, #7a55200a 0 1px, #0000 0 3px),
    repeating-linear-gradient(90deg, #7a55200a 0 1px, #0000 0 3px),
    var(--linen);
  box-shadow: 0 10px 24px #0007;
  color: var(--linen-ink);
}

h2 {
  display: flex;
  align-items: center;
  gap: 0.35rem;
  margin: 0;
  color: var(--thread);
  font: italic 700 1.15rem var(--font-heading);
}

@variant stacked {
  .cloth { padding: 0.7rem 0.6rem; background-position: 0 2px, 0 calc(100% - 2px), 0 0, 0 0; background-size: 5px 5px, 5px 5px, auto, auto }
}

@variant small-words {
  h2 { font-size: 1rem }
}
