.choice { display: grid; gap: 1rem }
.letters { display: flex; flex-wrap: wrap; gap: 0.4rem }

.letters button {
  width: 2.75rem;
  height: 3.2rem;
  border-radius: 4px;
  background: linear-gradient(155deg, #ffffff80, #ffffff10 45%) #6cc3d0;
  color: var(--lead);
  font-size: 1.4rem;
  font-weight: 700;
  text-align: center;
}

.letters .cleared { background: #35405a; color: #c3cbe0; font-weight: 400 }

.letters button[aria-pressed="true"] {
  background: var(--brass);
  box-shadow: 0 0 0 2px var(--paper), 0 0 1.2rem var(--brass);
  color: var(--lead);
}
