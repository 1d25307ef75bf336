ol { margin: 0; padding: 0; list-style: none }
li { margin: 0 }

.listing { display: flex; justify-content: space-between; gap: 1rem; width: 100%; padding: 0.6rem; border-radius: 8px; font: 1.15rem var(--font-heading) }
.listing:hover { background: #f3e6c6 }
.listing[aria-current="true"] { background: white; font-weight: 700 }
