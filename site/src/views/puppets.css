.glove { fill: #fdf8ee }
.seam { fill: none; stroke: #d9cbb6; stroke-width: 4; stroke-linecap: round }

.glove, .seam, .figure { pointer-events: none }
.unseen { visibility: hidden; pointer-events: painted; cursor: pointer; -webkit-tap-highlight-color: transparent }
/* This is halfway down a nod, with a margin that covers the rest of it. */
.dipped { translate: 0 6px; scale: 1.035 0.93 }
.dipped .unseen * { stroke: black; stroke-width: 30 }

.felt { fill: var(--felt) }
.cream { fill: #fffaf0 }
.ink { fill: var(--ink) }
.edged { stroke: var(--ink); stroke-width: 2.5; stroke-linejoin: round }
.arms { stroke: color-mix(in srgb, var(--felt) 75%, var(--ink)); stroke-width: 15; stroke-linecap: round }
.stitches { fill: none; stroke: var(--ink); stroke-width: 1.5; stroke-dasharray: 4 4; opacity: 0.5 }
.whiskers { stroke: var(--ink); stroke-width: 1.3; stroke-linecap: round }
.key-number { fill: var(--ink); font-size: 23px; font-weight: 700; text-anchor: middle }

.mouth { fill: #6d1b2e; transform-box: fill-box; transform-origin: top }
.eyes { transform-box: fill-box; transform-origin: center }
.portrait { width: 2.1rem; height: 2.1rem; min-width: 0 }

@media (prefers-reduced-motion: no-preference) {
  .figure .eyes { animation: blink 6s var(--blink-delay, 0s) infinite }
  .nodding { animation: nod 0.28s ease-out }
  .nodding .mouth { animation: speak 0.28s ease-out }
  .bowing { animation: nod 0.9s 0.4s ease-in-out 3 }
  .of-fox { --blink-delay: -2.3s }
  .of-king { --blink-delay: -4.1s }
  .of-owl { --blink-delay: -1.2s }
  .of-frog { --blink-delay: -3.4s }
}

@keyframes nod { 30% { translate: 0 12px; scale: 1.07 0.86 } }
@keyframes speak { 30% { scale: 1 2.2 } }
@keyframes blink {
  0%, 96%, 100% { scale: 1 1 }
  98% { scale: 1 0.1 }
}
