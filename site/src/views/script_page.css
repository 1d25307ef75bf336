.script { font: 1.2rem/1.15 var(--font-heading) }
p { display: flex; flex-wrap: wrap; justify-content: center; margin: 0 }

.cue { display: block; padding: 1.15rem 0.3rem 0.35rem; overflow-wrap: anywhere; white-space: normal }
.letters { position: relative; display: inline-flex; gap: 1px; white-space: nowrap }
.letter { min-width: 0.45em; border-bottom: 4px solid var(--felt); text-align: center }
.wrong .letter { color: var(--faded-ink); text-decoration: line-through 1px var(--velvet) }
.wrong .apostrophe { color: var(--faded-ink) }
.letter.held { border-radius: 3px 3px 0 0; background: var(--ink); color: white }

.instead {
  position: absolute;
  bottom: 98%;
  left: 50%;
  translate: -50%;
  rotate: -3deg;
  color: var(--velvet);
  font: italic 700 0.95rem/1 var(--font-sans);
  letter-spacing: 0.04em;
}

@variant small-script {
  .cue { padding-block: 1rem 0.25rem }
  .script { font-size: 1rem }
}

/* The stage can give way only so far, so a long first line is set smaller. */
@variant fitted-script {
  .script { font-size: var(--fitted-script-size) }
  .cue { padding: 1em 0.3em 0.25em }
  .instead { font-size: 0.95em }
}
