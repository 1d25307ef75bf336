button { flex: none }
.copied { align-self: center; color: var(--good) }
.uncopied { order: 1; width: 100%; margin-bottom: 0.3rem }
