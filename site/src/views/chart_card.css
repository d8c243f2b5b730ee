.chart {
  display: grid;
  gap: 0.5rem;
  align-content: start;
  padding: 1rem 1.1rem 1.2rem;
  border-radius: 10px;
  background: var(--paper);
  outline: 2px dashed color-mix(in srgb, var(--family) 45%, transparent);
  outline-offset: -8px;
  box-shadow: 0 1px 2px #4a2c1026, 0 10px 26px -12px #4a2c1059;
}

h2 { margin: 0; color: var(--family); font-size: 1.25rem; font-style: italic; text-align: center }

.sheet {
  display: grid;
  grid-template: ". letters ." auto "numbers squares counts" auto / auto minmax(0, 1fr) auto;
  gap: 0.4rem 0.6rem;
  font-family: var(--font-figures);
}

.letters, .numbers { display: grid; place-items: center; color: var(--faint-ink); font-size: 0.72rem }
.letters { grid-area: letters; grid-template-columns: repeat(var(--columns), 1fr) }
.numbers { grid-area: numbers }

.squares {
  grid-area: squares;
  position: relative;
  display: grid;
  grid-template-columns: repeat(var(--columns), minmax(0, 1fr));
  border-radius: 1px;
  box-shadow: 0 0 0 4px var(--family);

  /* High-contrast mode would drop the rings, the gold line and the chalk's strikes. */
  forced-color-adjust: none;
}

.patch {
  --square: calc(100% / var(--columns));
  position: absolute;
  z-index: 2;
  left: calc(var(--left) * var(--square));
  top: calc(var(--top) * var(--square));
  width: calc(var(--width) * var(--square));
  height: calc(var(--height) * var(--square));
  border-radius: 2px;
  box-shadow: 0 0 0 5px var(--gold), 0 2px 9px 5px #2a160a55;
  outline: 1.5px dashed var(--ink);
  outline-offset: 2px;
  pointer-events: none;
  transition: 0.25s;
}

.patch.pinned { outline-style: solid }

.bad-seam {
  position: absolute;
  z-index: 4;
  left: calc(var(--x) * 100% / var(--columns));
  top: calc(var(--y) * 100% / var(--columns));
  translate: -50% -50%;
  width: 1.2rem;
  border-radius: 50%;
  background: var(--alarm);
  color: #fff;
  box-shadow: 0 0 0 2px #fff;
  font: 700 1rem / 1.2rem var(--font-figures);
  text-align: center;
  pointer-events: none;
}

.counts { grid-area: counts; display: grid; grid-auto-rows: 1fr }
.counts > div { display: flex; align-items: center; gap: 0.15rem }

.count { display: flex; align-items: center; gap: 0.2rem; padding: 0.15rem 0.2rem; border-radius: 6px }
.count b { width: 0.65rem; font-size: 0.95rem; line-height: 1 }
.count[data-standing="met"] { color: var(--faint-ink) }
.count[data-standing="met"] b { font-weight: 400 }
.count[data-standing="met"] .sample { opacity: 0.5 }
.count:is([data-standing="too_many"], [data-standing="out_of_room"]) { background: var(--alarm); color: #fff; forced-color-adjust: none }
.sample { display: block; width: 1.35rem; border-radius: 3px }

.bans { display: grid; justify-items: center; gap: 0.35rem; margin-top: 0.4rem }
.bans h3 { margin: 0; color: var(--faint-ink); font-size: 0.95rem; font-style: italic; font-weight: 400 }
.bans ul { display: flex; flex-wrap: wrap; justify-content: center; gap: 0.5rem 0.9rem; margin: 0; padding: 0 }

.ban { position: relative; display: flex; gap: 5px }
.ban .sample { width: 1.9rem }

.ban::after {
  content: "×" / "";
  position: absolute;
  inset: 50% auto auto 50%;
  translate: -50% -50%;
  width: 0.95rem;
  border-radius: 50%;
  background: var(--ink);
  color: var(--paper);
  box-shadow: 0 0 0 1.5px var(--paper);
  font: 700 0.8rem / 0.95rem var(--font-figures);
  text-align: center;
}

/* A small Phone, and Sideways, where a chart has no more width than it does there. */
@media (width < 30rem), (35rem <= width < 60rem) and (height < 29rem) {
  .chart { padding-inline: 0.8rem 0.6rem; outline-offset: -5px }
  .sheet { column-gap: 0.4rem }
  .counts > div { gap: 0 }
  .count .sample { width: 1.1rem }
}
