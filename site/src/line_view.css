.place {
  display: grid;
  flex: none;
  place-items: center;
  width: 1.75rem;
  height: 1.75rem;
  border-radius: var(--radius);
  color: var(--muted-foreground);
  font: 700 1.05rem var(--font-heading);
}
.place.first { background: var(--gold); color: #3d0d18 }
.line li { flex-wrap: nowrap; align-items: center }
