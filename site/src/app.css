/* site/screens.css says what the layouts are, and which windows each variant applies to. */

/* The stage is as wide as it can be without pushing the letters off a short screen. It's 1.8 times
   as wide as it's high, and the header and the keys take 19rem. The book gets up to 42rem. */
.playhouse {
  --stage-width: max(31rem, (100dvh - 19rem) * 1.8);
  max-width: min(92rem, var(--stage-width) + 42rem);
  margin: 0 auto;
  padding: 0 1.5rem 1rem;
  background: none;
  color: var(--ink);
}

:is(header, .keys) :global(:focus-visible) { outline-color: var(--gold) }

header { display: flex; align-items: center; gap: 0.25rem; min-height: 4rem }
header button { background: #ffffff14; color: var(--paper) }
header button:hover { background: #ffffff30 }
h1 { margin: 0 auto 0 0; color: var(--gold); font-size: 1.9rem; line-height: 1.05 }
h1 span { color: var(--paper); font-style: italic; font-weight: 400 }

main {
  display: grid;
  grid-template:
    "stage book" auto
    "keys book" 1fr
    / min(var(--stage-width), 58%) minmax(0, 1fr);
  column-gap: 1.5rem;
}

.keys {
  grid-area: keys;
  padding: 0 0.6rem 0.6rem;
  border-top: 5px solid var(--gold);
  border-radius: 0 0 18px 18px;
  background: var(--wood);
}

.book {
  grid-area: book;
  padding: 1.1rem 1.4rem 1.3rem;
  border-radius: 6px 18px 18px 6px;
  background: var(--paper);
  box-shadow: inset 7px 0 var(--paper-edge), 0 10px 30px #0006;
}

@variant stacked {
  .playhouse { max-width: 42rem; padding: 0 0.4rem }
  header { min-height: 3.4rem }
  h1 { padding-left: 0.3rem; font-size: 1.15rem }
  h1 span { display: block }
  main { display: flex; flex-direction: column }
  .book { padding: 0.7rem; border-radius: 0; box-shadow: none }
  .keys { padding: 0 0.2rem 0.3rem; border-radius: 0 }
}

/* The keys mustn't lie over what scrolls, or the browser would take what they cover to be in view. */
@variant stacked-pinned {
  .playhouse { display: flex; flex-direction: column; height: 100dvh }
  main { flex: 1; min-height: 0 }
  .book { flex: 1 }
  .keys { position: relative; box-shadow: 0 -10px 16px -4px #0006 }
}

@variant small-headings {
  header { min-height: 2.5rem }
  h1 { font-size: 1rem }
  .book { padding: 0.3rem 0.7rem 0.7rem }
  .keys { padding: 0 0.2rem 0.2rem }
}

@variant sideways {
  .playhouse { display: flex; flex-direction: column; height: 100dvh; padding: 0 0.4rem 0.3rem }
  main { flex: 1; grid-template-columns: 55% minmax(0, 1fr); grid-template-rows: minmax(3rem, 1fr) auto; column-gap: 0.4rem; min-height: 0 }
  .book { overflow-y: auto; box-shadow: none }
}

@variant tiny-header {
  h1 { font-size: 0.75rem; white-space: nowrap }
  h1 span { display: block }
  header button { gap: 0.2rem; min-width: 2rem; min-height: 2rem; padding: 0 0.3rem; font-size: 0.8rem }
  header .icon { width: 2rem; height: 2rem }
}

/* The header moves over the book's column, which leaves the stage that much more height. */
@variant sideways-low {
  header { position: relative; order: 1; height: 2.5rem; margin: 0 0 -2.5rem calc(55% + 0.4rem) }
  main { order: 2; padding-top: 0.2rem }
  .book { margin-top: 2.3rem }
}
