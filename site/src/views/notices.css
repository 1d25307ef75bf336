.banner { display: flex; flex-wrap: wrap; align-items: center; gap: 0 0.5rem; margin-bottom: 0.3rem; padding: 0.25rem 0.25rem 0.25rem 0.8rem; border-radius: 10px; background: var(--paper) }
.banner p { flex: 1; margin: 0; font-size: 0.875rem; line-height: 1.2 }
.banner button { width: 2rem; min-width: 0; height: 2rem; min-height: 0 }
