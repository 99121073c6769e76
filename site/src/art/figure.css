@reference "../../layouts.css";

.figure { display: grid; justify-items: center; width: min-content }
.tags { display: flex; justify-content: center; gap: 1px; width: 0; height: 1.15rem; margin-top: 2px }

.tag {
  padding: 0 0.25rem;
  border-radius: 1rem;
  background: var(--linen-ink);
  color: #fff;
  font-size: 0.72rem;
  line-height: 1.15rem;
  white-space: nowrap;
}

.matching { background: var(--paint-ink) }

@variant small-words {
  .tag { padding: 0 0.15rem; font-size: 0.62rem; line-height: 0.95rem }
}
