.scales { --angle: 0deg; position: relative; container-type: inline-size }
.scales[data-tilt="left"] { --angle: -8deg }
.scales[data-tilt="right"] { --angle: 8deg }

svg { display: block; width: 100%; overflow: visible }

.pin {
  position: absolute;
  inset: 0;
  pointer-events: none;
  transition: translate 0.3s, opacity 0.3s;
}

.scales:not([data-tilt="pinned"]) .pin { translate: 6cqw; opacity: 0 }

/* Each pan hangs inside the beam, and turns back as far as the beam turns, so it stays upright. */
.beam { position: absolute; top: 0.3cqw; left: 20cqw; width: 60cqw; rotate: var(--angle) }

.pan {
  position: absolute;
  top: 50%;
  width: 37cqw;
  outline: none;
  transform-origin: top;
  rotate: calc(-1 * var(--angle));
}

.pan-left { left: -18.5cqw }
.pan-right { right: -18.5cqw }

.beam, .pan {
  transition: rotate 1.5s linear(0, 0.18, 0.6, 1.02, 1.22, 1.17, 1.01, 0.9, 0.9, 0.98, 1.04, 1.04, 1, 0.98, 1);
}

[data-tilt="pinned"] :is(.beam, .pan) { transition: rotate 0.3s }

/* A level beam trembles when it's freed, to show that it could have moved. */
[data-tilt="level"] .beam { --sway: 0.8deg; animation: tremble 1s ease-in-out }
[data-tilt="level"] .pan { --sway: -0.8deg; animation: tremble 1s ease-in-out }

@keyframes tremble {
  20% { transform: rotate(var(--sway)) }
  50% { transform: rotate(calc(var(--sway) * -0.8)) }
  78% { transform: rotate(calc(var(--sway) * 0.3)) }
}

.chains {
  fill: none;
  stroke: #c9973f;
  stroke-width: 2.4;
  stroke-dasharray: 4 4;
  stroke-linecap: round;
}

.heap {
  position: absolute;
  inset: auto 2.5cqw 5.3cqw;
  display: flex;
  flex-wrap: wrap-reverse;
  gap: 0 0.2em;
  justify-content: center;
  font-size: min(var(--size) * 1cqw, 1.1rem);
}

.heap button { display: flex; font: inherit; user-select: none; animation: drop 0.25s ease-in }

.tally {
  position: absolute;
  inset: auto 0 0.3cqw;
  color: #2c1a08;
  font-size: max(2.2cqw, 0.7rem);
  font-weight: 700;
  line-height: 4.2cqw;
  text-align: center;
}

/* Larger text stands taller than the pan's brass, and would be lost against the night. */
@media (max-width: 19rem) {
  .tally { paint-order: stroke; -webkit-text-stroke: 0.25em var(--brass) }
}
