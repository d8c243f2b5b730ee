.square {
  position: relative;
  display: block;
  width: 100%;
  min-height: 0;
  aspect-ratio: 1;
  padding: 0;
  border-radius: 0;
  background: #fffdf7;
  box-shadow: inset 0 0 0 0.75px var(--ruling);
  cursor: pointer;
  user-select: none;
}

.square:hover { background: #f8efdc }
.square:focus-visible { z-index: 3; outline: 3px solid var(--ink); outline-offset: 0 }
.square.given { cursor: default }

.cloth { position: absolute; inset: 0 }
.cloth::after { content: ""; position: absolute; inset: 0; box-shadow: inset 0 0 5px #2a160a55 }

/* The player's own squares are still tacked on, and stand a little clear of their neighbors. */
.square:not(.given) .cloth { inset: 7%; border-radius: 4px; animation: sew 0.22s ease-out }
.square:not(.given) .cloth::after { inset: -2px; border: 1.5px dashed #8a7358; border-radius: 6px; box-shadow: none }

.chalk { position: absolute; width: 33%; border-radius: 2px; opacity: 0.8 }
.chalk::after { content: ""; position: absolute; inset: 0; background: var(--strike) }
.no-heart { inset: 7% auto auto 7% }
.no-star { inset: 7% 7% auto auto }
.no-tree { inset: auto auto 7% 7% }
.no-moon { inset: auto 7% 7% auto }

/* A tracing is the other chart's motif. It's faint on an empty square, and a badge on a clash. */
.tracing { position: absolute; inset: 21%; border-radius: 4px; opacity: 0.55; animation: appear 0.3s }
.clash { z-index: 1 }
.clash .tracing { z-index: 1; inset: 5% 5% auto auto; width: 46%; opacity: 1; rotate: 8deg; box-shadow: 0 0 0 1.5px #fff, 0 0 0 4px var(--alarm) }

/* The rings nest, so that none hides another. Each has no width until its class is on. */
.square::after {
  --to-clash: var(--clash-ring, 0px);
  --to-hint: calc(var(--to-clash) + var(--hint-ring, 0px));
  --to-halo: calc(var(--to-hint) + var(--hint-ring, 0px) / 2);
  --to-echo: calc(var(--to-halo) + var(--echo-ring, 0px));
  content: "";
  position: absolute;
  inset: 0;
  box-shadow:
    inset 0 0 0 var(--to-clash) var(--alarm),
    inset 0 0 0 var(--to-hint) var(--hint),
    inset 0 0 0 var(--to-halo) #fff,
    inset 0 0 0 var(--to-echo) var(--ink);
}

.clash::after { --clash-ring: 3px }
.hinted::after { --hint-ring: 4px; background: #1668d91a }
.echo::after { --echo-ring: 3px }

@keyframes appear { from { opacity: 0 } }
@keyframes sew { from { scale: 1.25; rotate: -5deg; opacity: 0 } }
