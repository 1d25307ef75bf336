.stage {
  grid-area: stage;
  display: block;
  width: 100%;
  height: auto;
  border: 5px solid var(--gold);
  border-bottom: 0;
  border-radius: 18px 18px 0 0;
  touch-action: manipulation;
  user-select: none;
}

.curtain { fill: var(--velvet) }
.folds { fill: none; stroke: #7c162c; stroke-width: 7; stroke-linecap: round }
.cord { fill: none; stroke: var(--gold); stroke-width: 9; stroke-linecap: round }
.valance { fill: #8a1a31; stroke: var(--gold); stroke-width: 4 }

text { text-anchor: middle; font-family: var(--font-heading) }

.bubble { fill: #fffaf0; transform-origin: 400px 140px; filter: drop-shadow(0 3px 0 #0003) }
.spoken { fill: var(--ink); font-weight: 700 }
.wrong .spoken { fill: var(--velvet) }
.missed { fill: var(--faded-ink); font-size: 18px; font-style: italic }

.prop { transform-origin: 618px 0 }
.prop path { stroke: #fffaf0; stroke-width: 2 }
.prop circle { fill: var(--paper); stroke: var(--gold); stroke-width: 5 }
.prop text { font-size: 58px }

.tribute { font-size: 40px; transform-box: fill-box; transform-origin: center; rotate: 50deg }
.tribute:nth-of-type(odd) { rotate: -35deg }

.runners-up rect { fill: var(--ink); opacity: 0.85 }
.runners-up text { fill: var(--paper); font-size: 25px }

@variant rivals-in-sight {
  .runners-up { display: none }
}

@media (prefers-reduced-motion: no-preference) {
  .bubble { animation: pop 0.18s ease-out }
  .tribute { animation: throw 0.8s ease-in backwards }
  .prop { animation: lower 0.35s cubic-bezier(0.3, 1.4, 0.6, 1), swing 2.4s ease-in-out }
}

@keyframes pop { from { scale: 0.6 } }
@keyframes lower { from { translate: 0 -200px } }
@keyframes throw { from { translate: -60px -480px; rotate: -400deg } }
@keyframes swing { 20% { rotate: 6deg } 50% { rotate: -4deg } 78% { rotate: 2deg } }
