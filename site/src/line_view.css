.place {
  display: grid;
  flex: none;
  place-items: center;
  width: 1.75rem;
  height: 1.75rem;
  border-radius: var(--radius);
  color: var(--muted-foreground);
  font: 700 1.05rem var(--font-heading);
}
.place.first { background: var(--gold); color: #3d0d18 }
.line li { flex-wrap: wrap; align-items: center }
.line li > div { flex: 1 1 0; min-width: 0 }

/* This button holds a name, so it has a row of its own, and can run to several lines. */
.swap { flex: 1 0 100%; margin: 0 }
.swap button { height: auto; max-width: 100%; padding-block: 0.3rem; white-space: normal; overflow-wrap: anywhere }
