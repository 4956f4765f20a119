.stall {
  display: grid;
  grid-template:
    "progress greeting notes" auto
    "progress bench notes" 1fr
    / minmax(11rem, 1fr) minmax(0, 43rem) minmax(17rem, 1.2fr);
  gap: 0.5rem 2rem;
  width: 100%;
  max-width: 88rem;
  margin: 0 auto;
  padding: clamp(0.25rem, 30vh - 14rem, 6rem) 1.5rem 1rem;
}

.notes { grid-area: notes; display: flex; flex-direction: column; gap: 0.9rem; min-width: 0 }

.progress {
  grid-area: progress;
  display: grid;
  gap: 0.9rem;
  align-content: start;
  text-align: center;
}

.arrival { color: var(--faded); font-size: 0.98rem; line-height: 1.3 }

.greeting {
  grid-area: greeting;
  display: grid;
  grid-template: auto auto 1fr / 6.25rem 1fr;
  gap: 0.15rem 1.1rem;
}

.greeting :global(.portrait) { grid-row: span 3 }
.who { display: flex; flex-wrap: wrap; gap: 0 0.9rem; align-items: baseline; align-content: center }
.who h1 { font-size: 1.75rem }
.plea { font-size: 1.25rem; font-style: italic; line-height: 1.35 }

@media (max-width: 70rem) {
  .stall {
    grid-template: "greeting notes" auto "bench notes" auto "progress notes" 1fr / minmax(0, 43rem) 17rem;
    justify-content: center;
  }

  .progress { max-width: 16rem; margin: 1.5rem auto 0 }
}

@media (max-width: 52rem) {
  .stall { grid-template: "greeting" "bench" "notes" "progress" / minmax(0, 43rem); padding-inline: 0.75rem }
  .greeting { grid-template-columns: 3.5rem 1fr; gap: 0.4rem 0.75rem }
  .greeting :global(.portrait) { grid-row: auto }
  .who { flex-direction: column; align-content: start; justify-content: center }
  .who .eyebrow { letter-spacing: 0.06em }
  .plea { font-size: 1.1rem }
  .plea, .arrival { grid-column: span 2 }
}
