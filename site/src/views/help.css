.help { width: min(34rem, 100vw - 1.5rem); font-size: 0.95rem }
h2 { outline: none }
.key-list { display: block; columns: 13rem; column-gap: 2rem }
