.stage {
  grid-area: stage;
  display: block;
  width: 100%;
  height: auto;
  border: 5px solid var(--gold);
  border-bottom: 0;
  border-radius: 18px 18px 0 0;
  user-select: none;
}

.curtain { fill: var(--velvet) }
.folds { fill: none; stroke: #7c162c; stroke-width: 7; stroke-linecap: round }
.cord { fill: none; stroke: var(--gold); stroke-width: 9; stroke-linecap: round }
.valance { fill: #8a1a31; stroke: var(--gold); stroke-width: 4 }
