.word { width: auto; border-radius: 8px; font: inherit }
.word:hover { background: #f3e6c6 }
.word[aria-pressed="true"] { background: white; box-shadow: 0 0 0 2px var(--gold) }

.advice { --tile-size: 2rem; display: flex; flex-wrap: wrap; gap: 0.4rem 0.9rem; margin: 0.8rem 0 0 }
.advice > :first-child { width: 100% }
.pair { display: flex; gap: 2px }
