.current { border-radius: 8px; background: white; box-shadow: 0 0 0 2px var(--gold) }
.to-come { opacity: 0.6 }
