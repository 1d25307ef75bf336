.transcript { margin: 1.2rem 0; font: 1.5rem/1.4 var(--font-heading); text-align: center; word-spacing: 0.2em }
