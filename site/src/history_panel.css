ol { display: grid; gap: 1rem; margin: 0; padding: 0; list-style: none }
li { display: grid; justify-items: start; gap: 0.15rem; margin: 0; padding-inline-start: 0.85rem; border-inline-start: 3px solid var(--border); overflow-wrap: anywhere }
li[aria-current] { border-color: var(--primary) }
.reason, .outcome { margin: 0 }
a { font-weight: 600 }
.outcome { font-size: 0.85rem; font-weight: 600 }
