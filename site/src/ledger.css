ol { margin: 0; padding: 0; list-style: none }

li {
  display: flex;
  flex-wrap: wrap;
  gap: 0.2rem 0.3rem;
  align-items: center;
  margin: 0;
  padding: 0.35rem 0;
  border-bottom: 1px solid var(--rule);
  font-size: 0.72rem;
  animation: appear 0.6s 0.4s backwards;
}

em { font-size: 0.95rem }
