@import "stet/look";

@palette { color: #9f1d35; gray: warm }

:root {
  --font-heading: Rockwell, "Roboto Slab", "Bitstream Charter", Georgia, serif;
  --gold: #eab84a;
}

:is(.stack, form, .arena) > p { max-width: none; margin-block: 0 }
.ringside form, .ringside form > *, .alert { max-width: none }
.list > li { column-gap: 0.75rem }
.doorway { max-width: 34rem; margin-inline: auto }
[role=combobox] { width: 100% }

/* The look would cut these lines short, but they hold dates that people decide by. */
.list small { white-space: normal }
.list:not(.line) > li > div { flex-basis: 12rem }

/* Any of these can hold a name, which may be one word of 100 letters. */
h1, h2, p, label, dd { overflow-wrap: anywhere }
.name { font-weight: 600; overflow-wrap: anywhere }
.ringside { display: grid; grid-template-columns: minmax(0, 1fr); gap: 1.5rem; align-items: start }
.pair { display: grid; grid-template-columns: repeat(2, minmax(0, 1fr)); gap: 1rem; align-items: end }
.notice { --gap: 0.6rem; padding: 1.1rem; border-radius: var(--radius); background: var(--muted); text-align: center }
.notice strong { font: 700 1.25rem var(--font-heading) }
.notice button:not(.primary) { background: var(--card); box-shadow: 0 0 0 1px var(--input) }
.notice .row { justify-content: center }
.notice .row:empty { display: none }
.short-form { max-width: 30rem }

/* The belt is always shown under a spotlight, in light mode too. */
.arena {
  display: grid;
  gap: 1.25rem 3rem;
  place-items: center;
  padding: clamp(1.25rem, 4vw, 2.5rem);
  border-radius: calc(var(--radius) * 2);
  background: radial-gradient(ellipse at 30% 0%, #8f2237, #3d0d18 60%, #22080e);
  color: #fff8e7;
  text-align: center;
}
.arena h1 { font-size: clamp(1.9rem, 4.5vw, 2.9rem); line-height: 1.1 }
.arena p, .arena dt { color: #e9cfc4 }
.figures { display: flex; flex-wrap: wrap; justify-content: center; gap: 0.75rem clamp(1.25rem, 3vw, 2.5rem) }
.figures dt { font-size: 0.75rem; letter-spacing: 0.06em; text-transform: uppercase }
.figures dd { margin: 0; color: var(--gold); font: 700 clamp(1.5rem, 3vw, 2rem) / 1.3 var(--font-heading) }

@media (width >= 56rem) {
  .ringside { grid-template-columns: minmax(0, 5fr) minmax(0, 3fr); grid-template-rows: auto 1fr }
  .sideline { grid-row: span 2 }
  .wide-arena { grid-template-columns: 6fr 5fr; justify-items: start; text-align: start }
  .wide-arena .figures { justify-content: start }
}

.signed-out { visibility: hidden }
.sign-in-again { width: 26rem; border: 0; background: none; box-shadow: none }
.sign-in-again[open] { display: grid; gap: 1rem }
.sign-in-again > .row { order: -1 }
.sign-in-again::backdrop { background: var(--background) }
fieldset[name=code] { display: contents }
