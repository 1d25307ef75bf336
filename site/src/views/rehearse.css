.word { width: auto; max-width: 100%; border-radius: 8px; font: inherit }
.word:hover { background: #f3e6c6 }
.word[aria-pressed="true"] { background: white; box-shadow: 0 0 0 2px var(--gold) }

/* A ring would cross the red ink of the next line, so the focus is marked under the word. */
.word:focus-visible { position: relative; outline: none }
.word:focus-visible::after { content: ""; position: absolute; inset: 55% 0 0; border: solid var(--ink); border-width: 0 2px 3px; border-radius: 0 0 8px 8px }

.advice { --tile-size: 2rem; display: flex; flex-wrap: wrap; gap: 0.4rem 0.9rem; margin: 0.8rem 0 0 }
.advice > :first-child { width: 100% }
.pair { display: flex; gap: 2px }
