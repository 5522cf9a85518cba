.notice-text { margin-block: 0.75rem; font-size: 1.08rem; line-height: 1.6 }

.clarification {
  display: grid;
  gap: 0.4rem;
  padding: 1rem 1.15rem;
  border-radius: 3px 3px 16px 3px;
  background: var(--amber-wash);
  font-size: 1rem;
}

/* A manager has the notice on one side, and its results on the other. */
.desk { display: grid; grid-template-columns: minmax(0, 1fr); align-items: start; gap: 1.5rem }

@media (width >= 60rem) {
  .desk { grid-template-columns: minmax(0, 4fr) minmax(0, 3fr) }
  .desk > .stack { gap: 1.5rem }
}

/* In one column, the results come before the discussion. */
@media (width < 60rem) {
  .desk > .stack { display: contents }
  .desk :global(.discussion) { order: 1 }
}
