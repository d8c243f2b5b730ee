.album { width: min(48rem, 100vw - 1rem); max-width: none; background: var(--linen) }

header { display: flex; align-items: center; justify-content: space-between }
h2 { margin: 0; font-size: 1.6rem; font-style: italic; font-weight: 400 }
section { margin: 1rem 0 0 }
h3 { margin: 0 0 0.35rem; font-size: 1.05rem }
h3 small { margin-left: 0.4rem; font-weight: 400 }
small { color: var(--faint-ink); font-size: 0.88rem; font-style: italic }
.number { margin: 0; color: var(--faint-ink); font-size: 0.8rem }
.couple :global(.grade) { margin-block: 0.2rem 0.1rem; font-size: 0.75rem }
.joined { color: var(--primary-text); font-weight: 700 }

/* A row has at most four cards, so that a size with new couples has the same columns as the rest. */
.cards { display: grid; grid-template-columns: repeat(auto-fit, minmax(max(8rem, 21%), 1fr)); gap: 0.6rem }

.couple {
  display: grid;
  grid-template-columns: minmax(0, 1fr);
  place-content: center;
  justify-items: center;
  padding: 0.7rem 0.7rem 0.4rem;
  border-radius: 8px;
  background: var(--paper);
  color: var(--ink);
  box-shadow: 0 1px 3px #4a2c1040;
  line-height: 1.2;
  text-decoration: none;
}

a.couple:hover { box-shadow: 0 0 0 2px var(--faint-ink) }
.couple[aria-current] { box-shadow: 0 0 0 2px var(--ink) }
.new { gap: 0.3rem; padding: 0.4rem 0.5rem 0.5rem; border: 2px dashed #b9a482; background: none; box-shadow: none }
.new p { display: flex; align-items: center; gap: 0.3rem; margin: 0 0 0.1rem }
.new button { width: 100%; min-height: 2rem; color: var(--grade); font-weight: 700 }

.snapshot { width: 100%; height: 4.2rem; margin-bottom: 0.45rem; overflow: visible }
.snapshot > rect { fill: var(--paper); stroke: var(--family); stroke-width: 3px; vector-effect: non-scaling-stroke }
