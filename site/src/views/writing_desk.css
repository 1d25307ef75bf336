.desk { width: min(52rem, 100vw - 1rem); max-width: none; max-height: calc(100dvh - 1rem); overflow-wrap: anywhere }

form { display: grid; grid-template-columns: repeat(auto-fit, minmax(min(17rem, 100%), 1fr)); align-items: start; gap: 0.7rem 1.5rem; max-width: none }
input, textarea { font: 1.05rem/1.35 var(--font-heading) }
textarea { min-height: 6lh; max-height: 40dvh }

fieldset { display: grid; grid-template-columns: repeat(4, minmax(0, 1fr)); gap: 0.4rem; margin: 0.7rem 0 0; padding: 0; border: 0 }
.scene { position: relative; display: flex; flex-direction: column; align-items: center; gap: 0.15rem; font-size: 0.8rem; text-transform: capitalize; white-space: nowrap }
.scene input { position: absolute; inset: 0; width: 100%; height: 100%; margin: 0; opacity: 0 }
.scene svg { width: 100%; height: auto; border: 3px solid var(--paper-edge); border-radius: 10px 10px 2px 2px }
.scene:has(:checked) { font-weight: 700 }
.scene:has(:checked) svg { border-color: var(--velvet) }
.scene:has(:focus-visible) svg { outline: 2px solid var(--ink); outline-offset: 1px }

.count { display: flex; justify-content: space-between; gap: 1rem; margin: 0.4rem 0 0 }
.count b { white-space: nowrap }
small { color: var(--faded-ink) }
.faults { margin: 0.3rem 0 0; padding: 0; color: var(--velvet); list-style: none }
.faults li { margin: 0 }

.refusal { margin-top: 0.5rem; scroll-margin-bottom: 4rem; padding: 0.4rem 0.7rem; border-left: 4px solid var(--velvet); background: white }
.refusal p { margin: 0 }

@variant small-controls {
  .desk { padding: 0.6rem 0.8rem }
  h2 { margin-bottom: 0.2rem; font-size: 1.3rem }
  textarea { min-height: 4lh }
}

/* One row of scenes leaves the script's faults in sight as it's typed. */
@variant narrow-form {
  fieldset { grid-template-columns: repeat(7, minmax(0, 1fr)); gap: 0.15rem }
}
