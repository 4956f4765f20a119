.heading {
  display: grid;
  grid-template-columns: clamp(4rem, 10vw, 7rem) 1fr;
  gap: 1.1rem;
  align-items: center;
}
