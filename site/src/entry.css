.entry {
  display: grid;
  gap: 0.8rem;
  align-content: start;
  padding: 1rem 0 1.25rem;
  border-top: 1px solid var(--rule);
}

header { display: flex; flex-wrap: wrap; gap: 0.3rem 0.75rem; align-items: center; justify-content: space-between }
h4 { margin: 0; font-size: 1.3rem; font-weight: 400 }

.verdict { padding: 0.1rem 0.7rem; border: 1px solid; border-radius: 1rem; font-size: 0.88rem }
.certain { border-color: var(--brass); background: var(--brass); color: var(--lead) }
.lucky { color: var(--paper) }
.mistaken { color: #f0a9a0 }

ol { display: grid; gap: 0.6rem; margin: 0; padding: 0; list-style: none; counter-reset: weighing }
ol:empty { display: none }

li {
  display: grid;
  gap: 0.5rem;
  margin: 0;
  padding: 0.6rem 0.9rem 0.8rem;
  border-radius: 8px;
  background: #ffffff0a;
  counter-increment: weighing;
}

li::before {
  content: "Weighing " counter(weighing);
  color: var(--faded);
  font-size: 0.72rem;
  letter-spacing: 0.16em;
  text-transform: uppercase;
}

.result { text-align: center }
b { color: #eef3ee; white-space: nowrap }

.remark {
  display: grid;
  gap: 0.3rem;
  padding: 0.4rem 0.75rem;
  border-left: 3px solid #6cc3d0;
  border-radius: 0 6px 6px 0;
  background: #0003;
  color: var(--faded);
  line-height: 1.35;
}

.remark i { color: #ecd3a0 }
.remark b, strong { font-style: normal }
strong { color: #8fd8e2 }
.doubtful, .entry > .remark { border-color: #f0a9a0 }
.doubtful strong { color: #f0a9a0 }

.instead { display: grid; gap: 0.2rem; margin: 0 }
.instead figcaption { margin: 0; color: inherit; font-size: 0.88rem; text-align: center }
.instead .dish { border-bottom: 2px dashed #c9973f }

/* --sink is 1 when the left pan is down, and -1 when the right one is. */
.pans {
  --sink: 0;
  display: grid;
  grid-template-columns: minmax(0, 15rem) 2.8rem minmax(0, 15rem);
  column-gap: 0.4rem;
  align-items: end;
  justify-content: center;
  padding-bottom: 0.4rem;
  font-size: 0.88rem;
}

.pans[data-tilt="left"] { --sink: 1 }
.pans[data-tilt="right"] { --sink: -1 }

.dish {
  display: flex;
  flex-wrap: wrap-reverse;
  gap: 0.15rem 0.25rem;
  justify-content: center;
  padding: 0 0.2rem 0.15rem;
  border-bottom: 4px solid #c9973f;
  border-radius: 0 0 1.2rem 1.2rem / 0 0 0.6rem 0.6rem;
}

/* The weights have a row of their own, so that the pans line up even if only one has a weight. */
.weight { grid-row: 2; font-size: 1.18rem; font-variant-numeric: lining-nums; font-weight: 700; text-align: center }
.weight.left { grid-column: 1 }
.weight.right { grid-column: 3 }

.left { translate: 0 calc(var(--sink) * 0.4rem) }
.right { translate: 0 calc(var(--sink) * -0.4rem) }

svg { fill: #2aa5b4; stroke: #c9973f; stroke-width: 2.5; stroke-linecap: round }
.arm { stroke: #f8dc92; rotate: calc(var(--sink) * -16deg) }
.pans em { justify-self: center; font-size: 0.88rem }
circle { stroke-width: 1 }

@media (max-width: 36rem) {
  li, .remark { padding-inline: 0.5rem }
  .pans { grid-template-columns: 1fr auto 1fr; column-gap: 0.2rem; font-size: 0.68rem }
  .pans svg { width: 2rem }
  .pans em { font-size: 0.72rem }
}

/* On a page this narrow for its text, the beam goes under the pans to leave them the whole width.
   The strips shrink only if the pans' longest words still wouldn't fit side by side. */
@container (width < 20.5rem) {
  li, .remark { padding-inline: 0.25rem }

  .pans {
    grid-template-columns: 1fr 1fr;
    font-size: min(0.68rem, (100cqw - 2.2rem) / var(--letters) / 1.3);
  }

  .pans svg { grid-area: 2 / 1 / 3 / 3; justify-self: center; width: 1.7rem; margin-top: 0.5rem }
  .dish { padding-inline: 0.1rem }
  .weight { align-self: start }
  .weight.right { grid-column: 2 }

  /* Salim's load has no tilt to show, so it reads downward, like a sentence. */
  .instead .pans { grid-template-columns: 1fr; font-size: 0.68rem }
}
