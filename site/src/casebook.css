.casebook {
  display: flex;
  flex-direction: column;
  gap: 0;
  width: min(50rem, 100vw - 2rem);
  max-width: none;
  max-height: calc(100dvh - 2rem);
  padding: 0;
  overflow: hidden;
  border: 2px solid #8a6a3c;
  background: url(/lattice.svg), linear-gradient(#4a2230, #2e1a24 12rem);
}

/* The book keeps its size as its parts are turned to. */
.casebook:has(.leaf) { height: 56rem }

.cover { display: flex; gap: 0.75rem; align-items: center; margin: 0; padding: 0.8rem 1.5rem }
.cover h2 { flex: 1; margin: 0; color: var(--brass); white-space: nowrap }
.cover :global(label) { white-space: nowrap }

.thumbs { flex: none; gap: 0.2rem; margin: 0; padding: 0 1rem; border: 0; box-shadow: none }

.thumbs :global([role="tab"]) {
  display: grid;
  flex: 0 1 6.6rem;
  gap: 0.2rem;
  justify-content: center;
  justify-items: center;
  min-width: 0;
  height: auto;
  margin: 0;
  padding: 0.45rem 0.2rem 0.35rem;
  border: 0;
  border-radius: 10px 10px 0 0;
  background: #0003;
  box-shadow: none;
  color: var(--faded);
  font-size: 0.9rem;
  outline-offset: -3px;
}

.thumbs :global([aria-selected="true"]) {
  background: #1b1832;
  box-shadow: inset 0 2px var(--brass);
  color: var(--brass);
}

.thumbs :global(.portrait) { width: 2.4rem; height: auto }

.leaf, .blank { margin: 0; padding: 1.25rem 2rem 2rem; overflow-y: auto; background: #1b1832 }
.leaf { flex: 1; container-type: size; overscroll-behavior: contain; outline-offset: -3px }
.blank { padding-block: 3rem; font-size: 1.18rem; font-style: italic; text-align: center }

.who { display: grid; gap: 0.2rem; padding-bottom: 1.1rem }
.who h3 { font-size: 1.75rem }
.plea { font-size: 1.18rem; font-style: italic; line-height: 1.35 }
.unkept { padding: 0.9rem 0; border-top: 1px solid var(--rule); color: var(--faded) }

.story { display: grid; gap: 0.7rem; padding-top: 1.25rem; border-top: 3px double #8a6a3c }
.story h4 { margin: -0.5rem 0 0; font-size: 1.6rem; font-weight: 400 }

/* There's room for the last try to be scrolled to the top, where remarks that come in above it
   can't push it out of sight. */
.several:last-child :global(.last) { min-height: calc(100cqh + 2rem) }
.several + .story { min-height: calc(100cqh - 6rem); align-content: start }

@media (max-width: 36rem), (max-height: 30rem) {
  .casebook:has(.leaf) { width: 100%; height: 100dvh; max-height: none; border: 0; border-radius: 0 }
  .cover { gap: 0.25rem 0.6rem; padding: 0.5rem 0.7rem }
  .cover h2 { font-size: 1.15rem }
  .cover :global(label) { font-size: 0.88rem }
  .thumbs { padding: 0 0.3rem }
  .thumbs :global([role="tab"]) { flex-basis: 3.4rem }
  .thumbs :global(.portrait) { width: 2.1rem; max-width: 100% }
  .leaf, .blank { padding-inline: min(0.9rem, 4vw) }

  /* A portrait has to do for the eye, but a screen reader still needs the name. */
  .called { position: absolute; width: 1px; height: 1px; overflow: hidden; clip-path: inset(50%) }
}
