.rivals {
  display: flex;
  flex-wrap: wrap;
  align-items: center;
  justify-content: space-between;
  gap: 0.5rem;
  margin-top: 0.8rem;
  padding-top: 0.8rem;
  border-top: 3px double var(--paper-edge);
}

h3 { display: flex; flex-wrap: wrap; align-items: center; gap: 0.4rem; margin: 0; font-size: 1.15rem }
p { width: 100%; margin: 0 }
small { color: var(--faded-ink) }

ol { display: flex; flex-wrap: wrap; gap: 0.3rem; width: 100%; max-height: 7.2rem; margin: 0; padding: 0; overflow-y: auto; list-style: none }
li { margin: 0; padding: 0.1rem 0.45rem; border: 2px solid var(--paper-edge); border-radius: 7px; font: 1rem/1.3 var(--font-heading) }
li small { color: inherit; font: 0.7rem var(--font-sans); opacity: 0.8 }
li.wanted { border-color: var(--good); color: var(--good); font-weight: 700 }
li.spoken { border-color: transparent; background: var(--velvet); color: white; font-weight: 700 }
li.spoken.wanted { background: var(--good) }

.taps { display: inline-flex; flex-wrap: wrap; gap: 2px }
.tap { width: 1.45em; border-radius: 50%; background: var(--felt); color: var(--ink); font: 700 0.85em/1.45 var(--font-sans); text-align: center }
