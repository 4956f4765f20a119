.glass {
  display: inline-flex;
  gap: 1px;
  padding: 1px;
  border-radius: 0.22em;
  background: var(--lead);
  box-shadow: 0 0.1em 0.7em oklch(0.75 0.15 var(--hue) / 0.3);
  color: var(--lead);
  font-weight: 700;
  vertical-align: top;
}

.cell {
  width: 1.2em;
  border-radius: 0.12em;
  background: linear-gradient(155deg, #ffffff80, #ffffff10 45%, #00000014) oklch(0.73 0.14 var(--hue));
  line-height: 1.75;
  text-align: center;
  /* The letters cloud over only once the beam has swung. */
  transition: background-color 0.6s 0.3s, color 0.6s 0.3s;
}

.cell:nth-child(even) { background-color: oklch(0.78 0.13 calc(var(--hue) + 6)) }

.cell.cleared {
  background: oklch(0.36 0.05 var(--hue));
  color: oklch(0.8 0.05 var(--hue));
  font-weight: 400;
}

/* The false letter is boxed and underlined, so that it doesn't take an eye for color. */
.cell.boxed {
  background: #fff;
  outline: 1px solid #fff;
  outline-offset: 1px;
  text-decoration: underline 0.18em;
  text-underline-offset: 0.15em;
}
