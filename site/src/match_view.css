/* The two players face each other across a foosball table, seen from above. */
.pitch {
  display: grid;
  grid-template-columns: minmax(0, 1fr) auto minmax(0, 1fr);
  gap: 0.5rem;
  align-items: center;
  padding: 1.5rem 1rem;
  border-radius: var(--radius);
  outline: 2px solid #fff5;
  outline-offset: -0.6rem;
  background:
    linear-gradient(#fff5 0 0) center / 2px calc(100% - 1.2rem) no-repeat,
    repeating-linear-gradient(90deg, #1c5e3c 0 12.5%, #195537 0 25%);
  color: white;
}
.corner { display: grid; gap: 0.3rem; align-self: start; justify-items: center; font-size: 1.05rem; text-align: center }
.corner p { margin: 0 }
.corner small { color: #cfe8d8; font-size: 0.72rem; letter-spacing: 0.08em; text-transform: uppercase }
.portrait { width: 3.5rem; height: 3.5rem; outline: 2px solid #fff9; font-size: 1.25rem }
.versus {
  display: grid;
  place-items: center;
  width: clamp(2.75rem, 8vw, 4.5rem);
  aspect-ratio: 1;
  border: 2px solid #fff5;
  border-radius: 50%;
  background: #1a5939;
  font: italic 700 1.3rem var(--font-heading);
}
.deadline { text-align: center }
