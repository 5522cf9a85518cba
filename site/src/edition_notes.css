.what-changed {
  display: grid;
  gap: 0.4rem;
  padding: 1rem 1.15rem;
  border: 1px solid var(--border);
  border-inline-start: 4px solid var(--primary);
  border-radius: 4px;
  background: var(--card);
}

.what-changed p { max-width: none; margin: 0 }
.reason { font-size: 1.08rem }

.differences { padding: 0; border: 0 }
summary { max-width: 22rem; padding-block: 0.6rem; font-weight: 600 }
.differences .stack { --gap: 0.85rem }
.differences .written { font-size: 1rem }
h2 { margin: 0 0 0.35rem; font: 600 0.95rem var(--font-sans) }
ul { display: grid; gap: 0.3rem; margin: 0; padding: 0; list-style: none }
li { max-width: none; margin: 0; padding: 0.4rem 0.65rem; border-radius: 4px }
.no-longer-says li { background: var(--muted) }
.now-says li { background: color-mix(in srgb, var(--primary) 14%, var(--card)) }
