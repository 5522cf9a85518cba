.quotes { display: grid; gap: 0.5rem }
.sticky { position: sticky; z-index: 1; bottom: 5rem }
.alert { background: var(--amber-wash) }
.stack { flex: 1 }
.quote { max-height: 40dvh; margin-block: 0.4rem; padding: 0.4rem 0.65rem; border-radius: 4px; background: var(--card); overflow-y: auto }
