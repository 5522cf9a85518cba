li.paper { --sheet-padding: 1.25rem; gap: 0.3rem; margin: 0 }
li.paper:hover, li.paper:focus-within { border-color: var(--primary) }
h3 { font-size: 1.4rem; line-height: 1.25 }
h3 a { color: inherit; text-decoration: none }

/* The title's link covers the whole card. */
h3 a::after { content: ""; position: absolute; inset: 0 }

.excerpt { display: -webkit-box; margin-top: 0.3rem; overflow: hidden; -webkit-box-orient: vertical; -webkit-line-clamp: 2 }
.badges { --gap: 0.4rem; margin-top: auto; padding-top: 0.5rem }
.progress { display: grid; gap: 0.35rem; margin-top: 0.5rem; color: var(--muted-foreground); font-size: 0.85rem }
