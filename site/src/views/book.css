h2 { margin: 0; font-size: 1.7rem; text-align: center }
.modes { justify-content: center; margin: 0; font-size: 1rem }
/* This gives the focus ring room beside the word, without moving it or widening its underline. */
.modes :global([role="tab"]) { margin-inline: -0.5rem; border-inline: 0.5rem solid transparent }
.leaf { margin: 0; padding: 0.7rem 0 0 }

@variant medium-title {
  h2 { font-size: 1.3rem }
}

@variant small-headings {
  h2 { font-size: 1.1rem }
  .modes :global([role="tab"]) { min-height: 2rem }
  .leaf { padding-top: 0.3rem }
}
