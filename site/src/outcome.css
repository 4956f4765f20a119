.heading {
  display: grid;
  grid-template-columns: clamp(4rem, 10vw, 7rem) 1fr;
  gap: 1.1rem;
  align-items: center;
}

.ruling {
  padding-left: 1.1rem;
  border-left: 2px solid var(--brass);
  color: #ecd3a0;
  font-style: italic;
}
