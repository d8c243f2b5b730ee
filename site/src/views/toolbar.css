.toolbar {
  display: flex;
  flex-wrap: wrap;
  justify-content: center;
  gap: 0.3rem 1.4rem;
  padding: 0.65rem 1.1rem;
  border-radius: 14px;
  background: var(--ink);
  color: var(--paper);
  box-shadow: 0 8px 22px -8px #2a160acc;
}

.group { display: flex; align-items: center; gap: 0.5rem }

.fabric { position: relative; width: 2.9rem; padding: 0; border-radius: 6px; transition: translate 0.12s, box-shadow 0.12s }
.fabric:hover { translate: 0 -2px }
.fabric[aria-pressed="true"] { translate: 0 -3px; box-shadow: 0 0 0 2px var(--ink), 0 0 0 5px var(--paper) }
.chalking .fabric::after { content: ""; position: absolute; inset: 0; background: var(--strike) }

.tool {
  display: grid;
  place-items: center;
  gap: 0.1rem;
  min-width: 3.1rem;
  padding: 0.35rem 0.4rem 0.2rem;
  border-radius: 8px;
  color: inherit;
  font-size: 0.85rem;
}

.tool :global(svg) { width: 1.2rem; height: 1.2rem }
.tool:hover:enabled { background: #ffffff22 }
.tool[aria-pressed="true"]:enabled { background: var(--paper); color: var(--ink) }
.tool:disabled { opacity: 0.4 }

button:focus-visible { outline: 2px solid var(--gold); outline-offset: 5px }

/* High-contrast mode drops the toolbar's dark ground, against which the tool in hand stands out. */
@media (forced-colors: active) {
  .tool[aria-pressed="true"]:enabled { background: Highlight; color: HighlightText }
}

/* These are for a window that's too narrow to have the map between the charts. */
.jumps { display: none }

@media (width < 60rem) {
  .toolbar { column-gap: 0.8rem; padding-inline: 0.7rem }
  .group { gap: 0.4rem }
  .jumps { display: flex; align-items: center; justify-content: center }
}

@media (width < 51rem) {
  .toolbar { padding-bottom: 0.25rem }
  .jumps { width: 100%; padding-top: 0.15rem; border-top: 1px solid #ffffff30 }
  .jumps .tool { display: flex; flex: 1; justify-content: center; gap: 0.3rem; padding-block: 0.35rem }
  .jumps .tool :global(svg) { width: 0.95rem }
}

@media (width < 40rem) {
  .toolbar { padding: 0.6rem 0.4rem 0.25rem }
  .fabric { width: 2.7rem }
  .group { gap: 0.5rem }
  .group + .group { gap: 0 }
  .group + .group .tool { display: flex; gap: 0.2rem; padding-block: 0.35rem; white-space: nowrap }
  .group + .group .tool :global(svg) { width: 0.95rem }
}

@media (width < 21.25rem) {
  .group + .group .tool :global(svg) { display: none }
}

/* On a phone that's held sideways, the tools share one row from edge to edge. */
@media (35rem <= width < 60rem) and (height < 29rem) {
  .toolbar { flex-wrap: nowrap; gap: 0; padding: 0.4rem 0.3rem; border-radius: 0 }
  .group, .jumps { display: contents }
  .fabric { flex: none; align-self: center; width: 2.5rem; margin-inline: 0.15rem }
  .toolbar :is(.group, .jumps) .tool { display: grid; flex: auto; gap: 0.1rem; min-width: 2.5rem; padding: 0.3rem 0 0.2rem; font-size: 0.75rem; white-space: nowrap }
  .toolbar :is(.group, .jumps) .tool :global(svg) { width: 1.2rem }
}
