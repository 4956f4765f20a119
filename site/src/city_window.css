.window {
  display: block;
  width: 100%;
  filter: drop-shadow(0 0 40px rgb(255 180 90 / calc(0.06 + var(--lit) * 0.06)));
}

/* A pane is the night that lies over its part of the picture. */
.pane { fill: #0d1233; opacity: 0.84 }
.pane.lit { opacity: 0 }
.pane.kindling { animation: kindle 2.4s 0.3s ease-in-out backwards }

@keyframes kindle {
  from { fill: #0d1233; opacity: 0.84 }
  40% { fill: #fff0b8; opacity: 0.85 }
  to { fill: #fff0b8 }
}

.stonework { fill: #261c2b; stroke: #8a6a3c; stroke-width: 1.5 }
.seal circle { fill: #fff6d6; stroke: #8a6a3c; stroke-width: 2 }
.seal text { fill: var(--lead); font-size: 16px; font-weight: 700; text-anchor: middle }
