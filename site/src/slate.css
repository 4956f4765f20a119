.slate {
  display: grid;
  gap: 0.4rem;
  padding: 0.7rem 0.8rem;
  border: 5px solid #7a4f2b;
  border-radius: 8px;
  background: radial-gradient(at 30% 20%, #2f4046, #1c272d);
  box-shadow: inset 0 0 0.8rem #0008;
  color: #eef3ee;
  line-height: 1.3;
}

.slate small { color: #b5c4c2 }
.chalk { display: grid; grid-template-columns: repeat(auto-fill, minmax(2.1rem, 1fr)) }

.chalk button {
  min-height: 2.2rem;
  background: none;
  color: inherit;
  font-size: 1.35rem;
  line-height: 1;
  text-align: center;
  transition: color 0.6s;
}

.chalk button[aria-pressed="true"] {
  background: linear-gradient(135deg, #0000 47%, #e89a9a 48% 52%, #0000 53%) center / 1.4rem 1.4rem no-repeat;
  color: #74868a;
  opacity: 1;
}

.chalk button:disabled { opacity: 1; cursor: default }
.marks { color: var(--brass); font-size: 0.95rem; font-weight: 400 }
.chalk .marks { display: block; height: 1.1rem }
.chalk button:has(.marks) { background-position: top }
