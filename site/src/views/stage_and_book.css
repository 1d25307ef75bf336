.show {
  display: contents;

  /* script_page.css uses this. Each extra row takes two pixels off the type, down to twelve. */
  --fitted-script-size: max(0.75rem, 1rem - var(--extra-rows) * 0.125rem);
}

@variant stacked-pinned {
  .show { display: flex; flex: 1; flex-direction: column; container-type: size; min-height: 12rem; overflow-y: auto }

  /* The stage leaves room for the start of the script. It leaves room for a short play's buttons
     too, if that costs it little. Here 100cqh is the height between the header and the keys. */
  .show > :global(.stage) {
    /* One row of the script, with its red ink. */
    --row: 2.8rem;
    /* The book's title, tabs and tally. */
    --heading: 5.9rem;
    --start-of-script: calc(var(--heading) + (2 + var(--extra-rows)) * var(--row));
    /* The book as far as the buttons under a short play. */
    --short-play: 21rem;
    /* With nothing in its way, the stage is 55cqw high. */
    --nearly-full-stage: 48cqw;
    --least-stage: 6rem;

    flex: none;
    max-height: clamp(var(--least-stage), 100cqh - var(--start-of-script), max(var(--nearly-full-stage), 100cqh - var(--short-play)));
  }
}

/* The stage takes the height that the keys leave. */
@variant sideways {
  .show > :global(.stage) { height: 100% }
}
