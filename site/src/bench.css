.bench { grid-area: bench; min-width: 0 }
.controls { display: flex; flex-wrap: wrap; gap: 0.6rem; align-items: center; margin-top: 0.8rem }
.controls .primary { min-width: 8rem }
.standing { flex: 1 1 17rem }
.report.is-read { color: var(--brass); font-weight: 700 }
.tokens { display: flex; gap: 0.3rem; align-items: center; font-size: 0.95rem }

.held {
  position: fixed;
  z-index: 1;
  translate: -50% -80%;
  rotate: -4deg;
  font-size: 1.25rem;
  pointer-events: none;
}

.bench:has(.held) :global(.pan svg) { filter: drop-shadow(0 0 0.6rem var(--brass)) }

/* Otherwise a drag that ends on its own strip would also count as a tap. */
.dragging :global(button) { pointer-events: none }

.token {
  width: 0.85rem;
  height: 0.85rem;
  border: 1px solid var(--brass);
  border-radius: 50%;
  background: radial-gradient(circle at 35% 30%, #fbe6a8, #b9832e);
}

.token.spent { background: none; opacity: 0.5 }

/* On a short laptop screen, a smaller balance keeps the buttons in view. */
@media (min-width: 52rem) and (max-height: 47rem) {
  .bench :global(.scales) { max-width: 30rem; margin: auto }
}

@media (max-width: 36rem) {
  .standing { flex-basis: 100% }
  .controls button { flex: 1 }
}
