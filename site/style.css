@import "stet/look";

@palette { color: #e6b455; gray: cool }

:root {
  --font-heading: "Iowan Old Style", "Palatino Linotype", Palatino, Georgia, "Liberation Serif", serif;
  --font-sans: var(--font-heading);
  --font-size: 1.0625rem;
  --radius: 6px;

  --night: #12142b;
  --lead: #1a1420;
  --brass: #e6b455;
  --paper: #f6ead2;
  --faded: #c2b6b4;
  --rule: rgb(230 180 85 / 0.25);
}

body { background: var(--night); color: var(--paper) }
h1, h2, h3, p { margin: 0 }
h1, h2, h3 { font-weight: 400 }

.eyebrow {
  color: var(--brass);
  font-size: 0.78rem;
  letter-spacing: 0.16em;
  text-transform: uppercase;
}

.muted { color: var(--faded) }

@keyframes appear { from { opacity: 0 } }

@media (prefers-reduced-motion: reduce) {
  *, ::before, ::after { animation: none !important; transition: none !important }
}
