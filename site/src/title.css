.tale h1 {
  display: flex;
  flex-wrap: wrap;
  gap: 0.25em;
  font-size: clamp(min(1.3rem, 8.5vw), 2.7vw, 2.1rem);
  letter-spacing: 0;
}

.setting-out { display: grid; gap: 0.9rem; padding-top: 1.25rem; border-top: 1px solid var(--rule) }
label { font-weight: 400 }
.row { gap: 0.75rem 1.5rem }
.morning { display: flex; align-items: center; gap: 0.6rem; color: var(--faded) }
.morning input { width: 6rem }
