ol, ul { margin: 0; padding: 0; list-style: none }
li { margin: 0 }
h3 { margin: 0.6rem 0 0.3rem; padding-top: 0.6rem; border-top: 3px double var(--paper-edge); font-size: 1.3rem; text-align: center }

.listing { display: flex; justify-content: space-between; gap: 1rem; width: 100%; padding: 0.6rem; border-radius: 8px; font: 1.15rem var(--font-heading); overflow-wrap: anywhere }
.listing:hover { background: #f3e6c6 }
.listing[aria-current="true"] { background: white; font-weight: 700 }

.errands { display: flex; flex-wrap: wrap; gap: 0.1rem; margin: 0.25rem 0 0.4rem }
.errands :global(button) { gap: 0.25rem; padding-inline: 0.4rem; font-size: 0.8rem }
