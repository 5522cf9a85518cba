.results { --gap: 0.85rem }
ul { display: grid; gap: 0.85rem; margin: 0; padding: 0; list-style: none }
li { --bar: var(--muted-foreground); display: grid; grid-template-columns: minmax(0, 1fr) auto; gap: 0.3rem 1rem; margin: 0 }
li.right { --bar: var(--right) }
li.misleading { --bar: var(--amber) }
.mark { margin-inline-start: 0.5rem; color: var(--right); font-size: 0.85rem; font-weight: 600; white-space: nowrap }
.verdict { overflow-wrap: anywhere }
.track { grid-column: 1 / -1 }

dl { display: grid; grid-template-columns: 1fr auto; gap: 0.35rem 1rem; padding-top: 0.85rem; border-top: 1px solid var(--border) }
dt { color: var(--muted-foreground); font-weight: 400 }
dt, dd { margin: 0 }
dd { text-align: end }
