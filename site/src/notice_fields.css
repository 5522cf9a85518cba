textarea { min-height: 9rem }
textarea.brief { min-height: 4.5rem }
.choices { display: grid; gap: 0.5rem }
.choice { display: grid; grid-template-columns: minmax(0, 1fr) auto auto; align-items: center; gap: 0.75rem }
.choice > div > input { width: 100% }
.choice:has(:checked) > div > input { border-color: var(--right); background: var(--right-wash) }
.add { justify-self: start }
.teams { --gap: 1.25rem }
.teams:not(:has(label)) { display: none }
.due { max-width: 12rem }
