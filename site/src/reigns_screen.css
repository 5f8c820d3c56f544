.chain, .matches { display: grid; padding: 0; list-style: none }
.chain { margin-top: 2rem }
.reign {
  display: grid;
  grid-template-columns: 2.5rem minmax(0, 1fr);
  gap: clamp(0.5rem, 2vw, 1rem);
  margin: 0;
  padding-bottom: 1rem;
  background: linear-gradient(var(--border) 0 0) calc(1.25rem - 1.5px) 0 / 3px 100% no-repeat;
}
.reign:last-child { background: none }
.medal {
  display: grid;
  place-items: center;
  height: 2.5rem;
  border: 3px solid var(--gold);
  border-radius: 50%;
  background: var(--card);
  font: 700 1rem var(--font-heading);
}
.current .medal { background: var(--gold); color: #3d0d18 }
.current article { border-color: var(--gold) }
article { display: grid; gap: 0.35rem }
article p, article .row { margin-block: 0 }
.tally { font-weight: 600 }
.track { margin-block: 0.35rem; border-radius: 1rem; background: var(--muted) }
.bar { min-width: 0.5rem; height: 0.5rem; border-radius: 1rem; background: var(--primary) }
.current .bar { background: var(--gold) }
.matches { gap: 0.3rem }
.matches li { display: flex; gap: 0.5rem; align-items: center; margin: 0 }
.outcome { overflow-wrap: anywhere }
.when { white-space: nowrap }
