.discussion { padding-inline: var(--sheet-padding) }
.thread { display: grid; gap: 0.6rem; outline: none }
.thread + .thread { padding-top: 1rem; border-top: 1px solid var(--border) }
.said { display: grid; grid-template-columns: auto minmax(0, 1fr); gap: 0.7rem }
.indented { display: grid; gap: 0.6rem; margin-inline-start: 2.6rem }
.share { color: var(--muted-foreground); font-size: 0.85rem; font-weight: 400 }
