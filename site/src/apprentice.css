.apprentice { display: grid; gap: 0.45rem; justify-items: start }
label { font-weight: 400 }
.advice { color: #ecd3a0; font-style: italic; line-height: 1.3 }

.forecast { display: grid; grid-template-columns: repeat(3, 1fr); gap: 0.4rem; margin: 0.6rem 0 0 }
.forecast .idle { opacity: 0.55 }
.forecast .came-true { border-color: var(--brass); color: var(--brass) }

.forecast > div {
  display: block;
  padding: 0.3rem;
  border: 1px solid var(--rule);
  border-radius: 6px;
  background: #12142b80;
  text-align: center;
}

.forecast dt { color: var(--faded); font-size: 0.88rem; font-weight: 400; line-height: 1.2 }

.forecast dd {
  display: flex;
  flex-wrap: wrap;
  gap: 0 0.3rem;
  justify-content: center;
  align-content: center;
  min-height: 2.4em;
  margin: 0;
  line-height: 1.2;
}

@media (max-width: 36rem) {
  .forecast dd { font-size: 0.88rem }
}
