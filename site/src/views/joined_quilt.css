.quilt { width: 100%; max-height: 76dvh; overflow: visible; filter: drop-shadow(0 12px 12px #4a2c1055) }

stop[class^="side-"] { stop-color: var(--family) }
.rail { fill: #8a5c36 }
.ring, .hem, .shared { fill: none; stroke-linecap: round }
.ring { stroke: #c79a45; stroke-width: 1.2; stroke-dasharray: 2.4 2.3 }
.hem { stroke: #fff6e2aa; stroke-width: 1.2; stroke-dasharray: 5 4 }
.shared { stroke: var(--gold); stroke-width: 4; stroke-linejoin: round; filter: drop-shadow(0 0 1.2px #2a160a) drop-shadow(0 0 1px #2a160a) }
text { fill: #fff6e2; font-size: 15px; font-style: italic; letter-spacing: 0.08em; text-anchor: middle }

.side-left .half { --apart: -110px }
.side-right .half { --apart: 110px }
.half { animation: join 1.2s cubic-bezier(0.4, 0, 0.1, 1) }
.finishing { animation: appear 0.7s 1.1s backwards }

@keyframes join { from { translate: var(--apart) 0 } }
@keyframes appear { from { opacity: 0 } }
