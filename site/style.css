@import "stet/look";

@palette { color: #e6b455; gray: cool }

:root {
  --font-heading: "Iowan Old Style", "Palatino Linotype", Palatino, Georgia, "Liberation Serif", serif;
  --font-sans: var(--font-heading);
  --font-size: 1.0625rem;
  --radius: 6px;

  /* Everything is sized in rems, so the whole scene grows to fill a large screen. */
  font-size: clamp(100%, min(1.25vw, 2vh), 160%);

  --night: #12142b;
  --lead: #1a1420;
  --brass: #e6b455;
  --paper: #f6ead2;
  --faded: #c2b6b4;
  --rule: rgb(230 180 85 / 0.25);
}

body { background: var(--night); color: var(--paper) }
h1, h2, h3, p { margin: 0 }
h1, h2, h3 { font-weight: 400 }

.eyebrow {
  color: var(--brass);
  font-size: 0.78rem;
  letter-spacing: 0.16em;
  text-transform: uppercase;
}

.muted { color: var(--faded) }

/* A screen's heading takes the focus for a screen reader's sake, and isn't a control. */
:is(h1, h2, h4):focus-visible { outline: none }

button:not(.plain, .small), input[inputmode] { min-height: 2.6rem }
button:not(.plain, .ghost, .primary, .danger) { border: 1px solid #e6b45570; background: #ffffff0d }
button:not(.plain, .primary, .danger, :disabled):hover { background: #ffffff1f }

button.primary {
  max-width: 100%;
  height: auto;
  padding: 0.3rem 1.3rem;
  background: var(--brass);
  color: var(--lead);
  font-weight: 700;
  white-space: normal;
}

button.primary:hover { background: #f5cb78 }

dialog { border: 1px solid var(--rule); background: #201c38; color: var(--paper) }
dialog h2 { font-size: 1.6rem }

/* The first screen, the verdicts and the last screen set the window beside a tale. */
.spread {
  display: grid;
  grid-template-columns: minmax(0, min(29rem, 54vh)) minmax(0, 34rem);
  gap: 1.5rem clamp(2rem, 6vw, 5rem);
  align-items: center;
  justify-content: center;
  width: 100%;
  margin: auto;
  padding: 1.5rem 1.5rem 2.5rem;
}

.tale { display: grid; grid-template-columns: minmax(0, 1fr); gap: 1.1rem; animation: appear 0.8s }
.tale h1 { font-size: clamp(2.1rem, 4.4vw, 3.1rem); line-height: 1.08 }
.tale > p:not(.eyebrow) { font-size: 1.18rem; line-height: 1.5 }

.ruling {
  padding-left: 1.1rem;
  border-left: 2px solid var(--brass);
  color: #ecd3a0;
  font-style: italic;
}

@media (max-width: 52rem) {
  .spread { grid-template-columns: minmax(0, 34rem); padding-inline: 1.1rem }
  .spread > .window { max-width: 13rem; margin: auto }
}

/* A phone with larger text has little room for margins. */
@media (max-width: 19rem) {
  dialog { padding: 0.75rem }
}

@keyframes appear { from { opacity: 0 } }
@keyframes drop { from { opacity: 0; translate: 0 -2.5em } }

@media (prefers-reduced-motion: reduce) {
  *, ::before, ::after { animation: none !important; transition: none !important }
}
