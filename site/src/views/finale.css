.finale {
  display: grid;
  grid-template-columns: minmax(0, 44rem) 24rem;
  align-items: center;
  justify-content: center;
  gap: 0.5rem 1.5rem;
  padding-bottom: 1.5rem;
  outline: none;
  overflow-x: clip;
}

section { display: grid; gap: 0.8rem }
h2, h3, p, figure { margin: 0 }
h2 { color: var(--primary-text); font-size: 2rem; font-style: italic; font-weight: 400 }
h3 { margin-top: 0.6rem; padding-top: 1rem; border-top: 2px dashed #b9a482; font-size: 1.1rem; font-style: italic }
.summary { font-size: 1.15rem }

figure { display: grid; grid-template-columns: 1fr 1fr 1.1fr; align-items: center; gap: 0.8rem; padding: 3px }
figcaption { color: var(--faint-ink); font-size: 0.95rem; line-height: 1.25 }
.completion { box-shadow: 0 0 0 3px var(--family) }
.veil { fill: var(--paper); opacity: 0.62 }

.petals { position: fixed; inset: 0; overflow: hidden; pointer-events: none }

.petals i {
  position: absolute;
  top: -2rem;
  width: 0.95rem;
  height: 0.7rem;
  border-radius: 100% 10%;
  background: #e58f8a;
  animation: fall 4.5s ease-in;
}

.petals i:nth-child(3n) { background: #fffaf0 }
.petals i:nth-child(4n) { background: var(--gold) }

@keyframes fall { to { translate: var(--drift) 110dvh; rotate: 1 1 1 900deg } }

/* Every layout but Wide. The words go below the quilt. */
@media (width < 60rem) {
  .finale { grid-template-columns: minmax(0, 30rem) }
  section { padding-inline: 0.6rem }
}
