button { flex: none }
.uncopied { order: 1; width: 100%; margin-bottom: 0.3rem }
