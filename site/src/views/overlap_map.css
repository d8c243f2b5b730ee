.map { display: grid; justify-items: center; gap: 0.5rem; outline: none }

hgroup { text-align: center }
h2 { margin: 0; font-size: 1.1rem; font-style: italic }
.left-open { margin: 0; color: var(--faint-ink); font-size: 0.95rem; line-height: 1.2 }

.frame { width: 100%; max-height: 7.2rem; overflow: visible }
.layer { transition: translate 0.45s cubic-bezier(0.3, 0, 0.2, 1) }
.backing { fill: color-mix(in srgb, var(--family) 14%, transparent) }
.binding { fill: none; stroke: var(--family); stroke-width: 2.5px; vector-effect: non-scaling-stroke }

.buttons { display: flex; flex-wrap: wrap; justify-content: center; gap: 0.35rem }
.buttons button { padding-inline: 0.4rem; font-size: 0.85rem }

.labeled {
  display: grid;
  grid-template: "corner widths" auto "slips tiles" var(--tiles-height, 14rem) / auto minmax(0, 1fr);
  gap: 0.2rem 0.35rem;
  width: 100%;
  color: var(--faint-ink);
  font: 0.72rem / 1.1 var(--font-figures);
  white-space: nowrap;
}

.widths, .slips, .tiles { display: grid; grid-auto-rows: minmax(0, 1fr); gap: 0.3rem }
.widths, .tiles { grid-template-columns: repeat(var(--columns), minmax(0, 1fr)) }
.widths { grid-area: widths; font-weight: 700; text-align: center }
.slips { grid-area: slips; place-items: center end; font-weight: 700 }
.tiles { grid-area: tiles }
.corner { grid-area: corner }

.tile {
  position: relative;
  min-height: 0;
  padding: 0;
  border-radius: 7px;
  background: var(--paper);
  box-shadow: 0 1px 2px #4a2c1040;
  cursor: pointer;
}

.tile:hover { box-shadow: 0 0 0 2px var(--faint-ink) }
.tile[aria-pressed="true"] { box-shadow: 0 0 0 3px var(--ink) }
.tile.pinned { background: #fdedc4 }
.tile.crossed { background: #4a2c1012; box-shadow: none }
.tile.crossed .sketch { opacity: 0.3 }
.tile svg { position: absolute; inset: 0; width: 100%; height: 100% }

.sketch rect {
  fill: color-mix(in srgb, var(--family) 22%, transparent);
  stroke: var(--family);
  stroke-width: 1.5px;
  vector-effect: non-scaling-stroke;
}

.sketch .shared { fill: var(--gold); stroke: var(--ink) }

.cross path {
  stroke: #a8322f;
  stroke-width: 0.55;
  stroke-linecap: round;
  stroke-dasharray: 1.1;
  animation: stitch 0.25s ease-out;
}

@keyframes stitch { from { stroke-dashoffset: 1.1 } }

/* Every layout but Wide. The map shrinks to fit above the toolbar in a low window. */
@media (width < 60rem) {
  .map { --tiles-height: clamp(10.5rem, 100dvh - var(--around-tiles), 14rem); grid-template-columns: 2fr 3fr; align-items: center }
  .frame { max-height: calc(var(--tiles-height) - 7rem) }
  .buttons { flex-direction: column; gap: 0.5rem }
  .labeled { grid-area: 1 / 2 / 4 / 3 }
}

/* Tablet. The charts stay side by side and the map goes below them. */
@media (44rem <= width < 60rem) and (height >= 29rem) {
  .map { grid-area: 2 / 1 / 3 / 3; justify-self: center; width: 30rem }
}

/* Wide. A hint rises from the foot of the window, so the buttons go above the tiles. They borrow
   from the gutters to share a line. In a low window, the picture and the tiles give up the room. */
@media (width >= 60rem) {
  .map { gap: 0.35rem }
  .frame { max-height: clamp(4.6rem, 100dvh - 38rem, 7.2rem) }
  .buttons { margin-inline: -0.8rem }
  .labeled { order: 1; --tiles-height: clamp(13rem, 100dvh - 28rem, 14rem) }
}
