.counter {
  display: flex;
  flex-wrap: wrap;
  gap: 0.5rem 0.55rem;
  justify-content: center;
  padding: 0.8rem 0.6rem 0.5rem;
  border-top: 5px solid #9a6636;
  border-radius: 3px 3px 10px 10px;
  background:
    repeating-linear-gradient(#0000 0 2.6rem, #0002 2.6rem calc(2.6rem + 1px)),
    linear-gradient(#4a2c1c, #2e1a14);
  box-shadow: 0 0.8rem 1.6rem #0006;
  font-size: 0.94rem;
}

.counter.sparse { padding-top: 1.2rem; font-size: min(1.25rem, 7.5vw) }

.strip {
  position: relative;
  display: flex;
  font: inherit;
  user-select: none;
  touch-action: manipulation;
  animation: drop 0.35s calc(0.3s + var(--order) * 55ms) ease-in backwards;
  transition: transform 0.15s;
}

.strip:hover { transform: translateY(-2px) }

/* This widens the target, which is narrow for a word of one letter. */
.strip::before { content: ""; position: absolute; inset: -0.25rem }
.away :global(.glass) { opacity: 0.35 }

.whereabouts {
  position: absolute;
  bottom: -0.35rem;
  left: 50%;
  translate: -50%;
  padding: 0 0.35rem;
  border-radius: 1rem;
  background: var(--paper);
  color: var(--lead);
  font-size: 0.72rem;
  font-weight: 700;
  line-height: 1.25;
  white-space: nowrap;
}

.how { width: 100%; color: #d8bf9f; font-size: 0.88rem; text-align: center }

@media (max-width: 36rem) {
  .counter { font-size: 0.88rem }
}
