.toolbar {
  display: flex;
  flex-wrap: wrap;
  justify-content: center;
  gap: 0.3rem 1.4rem;
  padding: 0.65rem 1.1rem;
  border-radius: 14px;
  background: var(--ink);
  color: var(--paper);
  box-shadow: 0 8px 22px -8px #2a160acc;
}

.fabrics, .actions { display: flex; align-items: center; gap: 0.5rem }

.fabric { position: relative; width: 2.9rem; padding: 0; border-radius: 6px; transition: translate 0.12s, box-shadow 0.12s }
.fabric:hover { translate: 0 -2px }
.fabric[aria-pressed="true"] { translate: 0 -3px; box-shadow: 0 0 0 2px var(--ink), 0 0 0 5px var(--paper) }
.chalking .fabric::after { content: ""; position: absolute; inset: 0; background: var(--strike) }

.tool {
  display: grid;
  place-items: center;
  gap: 0.1rem;
  min-width: 3.1rem;
  padding: 0.35rem 0.4rem 0.2rem;
  border-radius: 8px;
  color: inherit;
  font-size: 0.85rem;
}

.tool :global(svg) { width: 1.2rem; height: 1.2rem }
.tool:hover:enabled { background: #ffffff22 }
.tool[aria-pressed="true"]:enabled { background: var(--paper); color: var(--ink) }
.tool:disabled { opacity: 0.4 }

button:focus-visible { outline: 2px solid var(--gold); outline-offset: 5px }

/* High-contrast mode drops the toolbar's dark ground, against which the tool in hand stands out. */
@media (forced-colors: active) {
  .tool[aria-pressed="true"]:enabled { background: Highlight; color: HighlightText }
}

/* Wide. The map is between the charts, so there's no need for buttons that go to them. */
@media (width >= 60rem) {
  .jumps { display: none }
}

/* Tablet and Phone. The narrower the window, the more rows the toolbar wraps into. */
@media (width < 35rem), (width < 60rem) and (height >= 29rem) {
  .toolbar { column-gap: 0.8rem }
  .jumps { display: flex; align-items: center; justify-content: center }

  /* From 640 px, the fabrics and the actions share a row. */
  @media (width >= 40rem) {
    .toolbar { padding-inline: 0.7rem }
    .fabrics, .actions { gap: 0.4rem }
  }

  /* Under 816 px, the jumps have a row of their own, with each icon beside its word. */
  @media (width < 51rem) {
    .toolbar { padding-bottom: 0.25rem }
    .jumps { width: 100%; padding-top: 0.15rem; border-top: 1px solid #ffffff30 }
    .jumps .tool { display: flex; flex: 1; justify-content: center; gap: 0.3rem; padding-block: 0.35rem }
    .jumps .tool :global(svg) { width: 0.95rem }
  }

  /* Under 640 px, so do the actions. */
  @media (width < 40rem) {
    .toolbar { padding-top: 0.6rem; padding-inline: 0.4rem }
    .fabric { width: 2.7rem }
    .actions { gap: 0 }
    .actions .tool { display: flex; gap: 0.2rem; padding-block: 0.35rem; white-space: nowrap }
    .actions .tool :global(svg) { width: 0.95rem }
  }

  /* Under 340 px, the actions have room for only their words. */
  @media (width < 21.25rem) {
    .actions .tool :global(svg) { display: none }
  }
}

/* Sideways. The tools share one row from edge to edge. */
@media (35rem <= width < 60rem) and (height < 29rem) {
  .toolbar { flex-wrap: nowrap; gap: 0; padding: 0.4rem 0.3rem; border-radius: 0 }
  .fabrics, .actions, .jumps { display: contents }
  .fabric { flex: none; align-self: center; width: 2.5rem; margin-inline: 0.15rem }
  .tool { flex: auto; min-width: 2.5rem; padding: 0.3rem 0 0.2rem; font-size: 0.75rem; white-space: nowrap }
}
