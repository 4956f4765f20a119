.glass {
  display: inline-flex;
  gap: 1px;
  padding: 1px;
  border-radius: 0.22em;
  background: var(--lead);
  box-shadow: 0 0.1em 0.7em hsl(var(--hue) 90% 60% / 0.3);
  color: var(--lead);
  font-weight: 700;
  vertical-align: top;
}

.cell {
  width: 1.2em;
  border-radius: 0.12em;
  background: linear-gradient(155deg, #ffffff80, #ffffff10 45%, #00000014) hsl(var(--hue) 66% 60%);
  line-height: 1.75;
  text-align: center;
  /* The letters cloud over only once the beam has swung. */
  transition: background-color 0.6s 0.3s, color 0.6s 0.3s;
}

.cell:nth-child(even) { background-color: hsl(calc(var(--hue) + 6) 68% 66%) }

.cell.cleared {
  background: hsl(var(--hue) 32% 27%);
  color: hsl(var(--hue) 35% 78%);
  font-weight: 400;
}
