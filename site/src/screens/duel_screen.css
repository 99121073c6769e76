.duel {
  display: grid;
  grid-template: auto 1fr / minmax(0, 1fr);
  gap: 0.8rem;
  width: 100%;
  max-width: 84rem;
  max-height: 66rem;
  margin-inline: auto;
  padding: 0.7rem 1.2rem 0;
}
