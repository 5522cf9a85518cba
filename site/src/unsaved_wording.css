dl { display: grid; grid-template-columns: minmax(0, 1fr); gap: 0.35rem; margin: 0 }
dt { font-weight: 600 }
dd { margin: 0 0 0.5rem; padding: 0.4rem 0.65rem; border-radius: 4px; background: var(--muted) }
.words { max-width: none; margin: 0 }
