.trays { display: flex; gap: 0.5rem; user-select: none }

.tray { flex-basis: 0; container-type: inline-size; border-radius: 10px; background: color-mix(in srgb, var(--felt) 16%, #24130f) }

.key {
  position: relative;
  display: flex;
  align-items: center;
  justify-content: space-evenly;
  gap: 0;
  width: 100%;
  height: 2.8rem;
  border-radius: 10px;
  background: var(--felt);
  box-shadow: 0 3px color-mix(in srgb, var(--felt) 55%, black);
  color: var(--ink);
  font-weight: 700;
  touch-action: manipulation;
}
.key:hover { filter: brightness(1.07) }
.key:active { translate: 0 2px; box-shadow: none }
/* A key that has sunk still covers the place where it was pressed. */
.key:active::before { content: ""; position: absolute; inset: -2px 0 0 }
.name { font: 700 1.1rem var(--font-heading) }
.digit { width: 1.4rem; border-radius: 50%; background: #fffaf0; line-height: 1.4rem; text-align: center }

.forecast {
  position: absolute;
  top: -0.95rem;
  left: 50%;
  translate: -50%;
  padding: 0 min(0.55rem, 3cqw);
  border: 2px solid var(--ink);
  border-radius: 1rem;
  background: white;
  color: var(--faded-ink);
  font-size: min(0.9rem, 23cqw);
  font-weight: 400;
  line-height: 1.25rem;
  white-space: nowrap;
}
.gain { color: var(--good); font-weight: 700 }
.loss { color: var(--velvet); font-weight: 700 }

.tiles {
  display: flex;
  flex-wrap: wrap;
  place-content: start center;
  gap: 5px;
  min-height: 6.2rem;
  padding: 0.7rem 0 0.5rem;
}

.movable .tile { cursor: grab; touch-action: none }
.target, .hinted { outline: 3px solid white }
.carried { --tile-size: 3rem; position: fixed; z-index: 1; translate: -50% -70%; rotate: 6deg; box-shadow: 0 6px 14px #0008; pointer-events: none }

/* This goes by the tray's own width, whatever the window's. */
@container (width <= 7.2rem) {
  .name { display: none }
  .tiles { --tile-size: clamp(1.5rem, 47cqw, 2rem); gap: 4px 2px }
}

@variant stacked-or-sideways {
  .trays { gap: 0.2rem }
  .tray { min-width: calc(var(--columns) * (1.5rem + 2px)) }
}

@variant small-keys {
  .key { height: 2.4rem }
  .tiles { --tile-size: clamp(1.5rem, min(47cqw, 100cqw / var(--columns) - 2px), 1.6rem); gap: 2px; min-height: 0; padding: 0.45rem 0 0.25rem }
}
