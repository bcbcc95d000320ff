.tents {
  --tent-width: 100%;
  display: grid;
  grid-template-columns: repeat(5, 1fr);
  gap: 0.5rem;
  padding: 1rem 0.7rem 0.8rem;
  border-radius: var(--radius);
  background: linear-gradient(#7fb8c926 55%, #8fbd5a55 0);
}
.tents > span { display: flex }
.vacant { filter: grayscale(1); opacity: 0.16 }
