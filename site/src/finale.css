.bakers {
  display: grid;
  grid-template-columns: repeat(auto-fit, minmax(4rem, 1fr));
  gap: 0.5rem;
  margin: 0;
  padding: 1.25rem 0 0;
  border-top: 1px solid var(--rule);
  font-size: 0.9rem;
  line-height: 1.2;
  list-style: none;
  text-align: center;
}

.bakers li { margin: 0 }
.bakers button { display: block; width: 100%; font: inherit; text-align: center; transition: translate 0.15s }
.bakers button:hover { translate: 0 -3px; color: var(--brass) }
.bakers small { display: block; color: var(--faded); font-size: inherit; font-style: italic }

.bakers b {
  position: relative;
  display: block;
  width: 1.6rem;
  margin: -0.8rem auto 0.3rem;
  border-radius: 50%;
  background: var(--brass);
  color: var(--lead);
  line-height: 1.6rem;
}

.bakers b.lucky { background: var(--faded) }
.summary { color: var(--brass) }
