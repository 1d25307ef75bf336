.ledge {
  display: flex;
  align-items: center;
  justify-content: center;
  gap: 0.35rem;
  min-height: 4rem;
  padding: 0.2rem 0.5rem 0.8rem;
  color: var(--paper);
  font: 1.15rem/1.2 var(--font-heading);
  text-align: center;
  text-wrap: balance;
}

/* Neither may make the board taller, which would move the puppets, or shrink from under a press. */
.ledge > :global(.taps) { margin-block: -0.2rem }
.say { margin: 0 0 -0.4rem 0.5rem; scale: none; background: var(--gold); color: var(--ink) }
strong { font-size: 1.6rem }

.cue-letter { min-width: 2.7rem; margin-top: 0.4rem; padding: 0 0.2rem; border-radius: 7px; background: var(--felt); color: var(--ink); font-size: 1.7rem; font-weight: 700; line-height: 2.2rem }
.cue-letter small { color: inherit; font: 700 0.85rem var(--font-sans) }
.cue-letter.narrow { flex: 0 1 2.2rem; min-width: 0; margin-inline: -0.08rem; padding: 0; font-size: 1.25rem; line-height: 1.2rem }
.narrow small { display: block; font-size: 0.8rem; line-height: 0.8rem }
.apostrophe { margin: 0.4rem -0.15rem 0; font-size: 1.7rem; font-weight: 700; line-height: 1 }
.apostrophe.narrow { margin: -0.4rem -0.2rem 0; font-size: 1.25rem }
.next { outline: 3px solid white }
.tapped { opacity: 0.4 }
.slipped { background: var(--velvet); color: white; opacity: 1; text-decoration: line-through }

@variant stacked-or-sideways {
  .ledge { min-height: 3.6rem; font-size: 1rem }
}

@variant small-keys {
  .ledge { min-height: 3.3rem; padding: 0.1rem 0.2rem 0.8rem; font-size: 0.95rem }
  .cue-letter { line-height: 1.7rem }
}
