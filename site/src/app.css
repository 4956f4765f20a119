/* The dawn rises a little with each pane. */
.market {
  display: flex;
  flex-direction: column;
  min-height: 100dvh;
  overflow-x: clip;
  background:
    radial-gradient(120% 70% at 50% 112%, rgb(226 120 56 / calc(0.16 + var(--dawn) * 0.055)), transparent),
    linear-gradient(transparent, rgb(112 44 96 / calc(0.2 + var(--dawn) * 0.06))),
    url(/lattice.svg),
    var(--night);
  color: var(--paper);
}

.top-bar { display: flex; align-items: center; gap: 0.25rem; padding: 0.5rem 1.5rem }
.top-bar p { flex: 1; font-size: 0.95rem }
.name { margin-right: 1rem; color: var(--brass) }

@media (max-width: 52rem) {
  .top-bar { padding-inline: 0.75rem }
  .name { display: none }
}

@media (max-width: 30rem) {
  .top-bar { flex-wrap: wrap; gap: 0; padding-right: 0.35rem }
  .top-bar p { font-size: 0.82rem; line-height: 1.2 }
  .top-bar button { padding-inline: 0.4rem; font-size: 0.9rem }
}
