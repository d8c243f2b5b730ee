/* The page has four layouts, and every window has just one. In a query, 1rem is usually 16 px.

   Wide      From 60rem (960 px) wide. The map is between the charts.
   Tablet    From 44rem (704 px) to under 60rem wide, and at least 29rem (464 px) high. The charts are
             side by side, and the map is below them.
   Sideways  From 35rem (560 px) to under 60rem wide, and under 29rem high. The charts and the map
             are in one column, the advice has another, and the toolbar is one row.
   Phone     Any narrower window. The charts and the map are in one column. Under 30rem (480 px)
             wide, the type and the margins are smaller too.

   In Tablet and Phone the toolbar wraps, at widths of its own that toolbar.css gives.

   Each view's sheet has its own rules for these, and has to spell out the queries again. A query
   can't use a variable, and Stet's build passes @custom-media through unexpanded. So to move a
   boundary, search the sheets for its number. layout.tests checks where Sideways begins. */

.page { max-width: 78rem; margin: 0 auto; padding: 0.6rem 1rem 0; background: none; color: var(--ink) }

header { display: flex; align-items: center; justify-content: space-between; gap: 0.5rem }
.masthead { display: flex; align-items: center; gap: 0.5rem; margin: 0; font-size: 1.1rem; font-weight: 700 }
nav { display: flex }
.masthead img { width: 1.9rem }

/* The spare height lets a hint open without moving the toolbar. */
main { display: grid; grid-template: auto 1fr / minmax(0, 1fr); gap: 0.8rem; min-height: min(100dvh - 3.2rem, 48rem) }

.notice { margin: 30dvh 0 0; color: var(--faint-ink); font-size: 1.4rem; font-style: italic; text-align: center }

hgroup { display: flex; flex-wrap: wrap; place-content: start center; align-items: center; column-gap: 0.7rem; text-align: center }
h1 { margin: 0; font-size: 2.2rem; font-style: italic; font-weight: 400; line-height: 1.1 }
hgroup p { width: 100%; margin: 0.15rem 0 0; color: var(--faint-ink); font-size: 1rem; text-wrap: balance }

.bench {
  --tallest-dock: 14rem;
  --chart-width: clamp(25rem, 100dvh - 17.5rem, 30rem);
  display: grid;
  grid-template-columns: minmax(0, var(--chart-width)) 13rem minmax(0, var(--chart-width));
  align-items: start;
  justify-content: center;
  gap: 1.2rem;
}

/* What's scrolled to has to end up above the dock, even with a long hint in it. In a low window
   the margins shrink, since a square and its margins have to fit. */
.bench :global(button) {
  scroll-margin-block: clamp(0.5rem, 100dvh - 27rem, 5rem) min(var(--tallest-dock), 100dvh - 6rem);
}

.bench > :global(section) { scroll-margin-top: 0.5rem }

.dock { position: sticky; bottom: 0; z-index: 5; display: grid; justify-items: center; gap: 0.5rem; padding-bottom: 0.6rem; pointer-events: none }
.dock > :global(*) { pointer-events: auto }

/* Every layout but Wide. Each of these also sets --around-tiles, which is the height that the map's
   tiles have to leave for their labels and the toolbar. */
@media (width < 60rem) {
  .page { padding-inline: 0.5rem }
  main { margin-top: 0.5rem }
  .bench { gap: 0.8rem }
}

/* Tablet. */
@media (44rem <= width < 60rem) and (height >= 29rem) {
  .bench { --tallest-dock: 23.5rem; --around-tiles: 13rem; grid-template-columns: repeat(2, minmax(0, 28rem)) }
}

/* Phone. */
@media (width < 35rem), (width < 44rem) and (height >= 29rem) {
  .bench { --tallest-dock: 23.5rem; --around-tiles: 13rem; grid-template-columns: minmax(0, 28rem) }
  .dock { margin-inline: -0.5rem; padding: 0.8rem 0.5rem 0.5rem; background: linear-gradient(transparent, var(--linen) 1.2rem) }
}

/* A small Phone. */
@media (width < 30rem) {
  .masthead { font-size: 0.92rem; line-height: 1.05 }
  nav button { padding-inline: 0.45rem }
  h1 { font-size: 1.8rem }
  hgroup p { font-size: 0.92rem; line-height: 1.25 }
}

/* Sideways has width to spare, and no height. So the advice has a column beside the bench, where it
   covers nothing however long it is. */
@media (35rem <= width < 60rem) and (height < 29rem) {
  main { --advice-width: 36vw }
  .bench { --tallest-dock: 5.5rem; --around-tiles: 7rem; grid-template-columns: minmax(0, 24rem); margin-right: calc(var(--advice-width) + 0.5rem) }
  .dock { justify-items: stretch; margin-inline: -0.5rem; padding: 0 }

  .dock > :global(.advice) {
    position: absolute;
    inset: auto 0.5rem calc(100% + 0.5rem) auto;
    width: var(--advice-width);
    max-height: calc(100dvh - 100% - 1rem);
  }
}
