.what-changed {
  display: grid;
  gap: 0.4rem;
  padding: 1rem 1.15rem;
  border: 1px solid var(--border);
  border-inline-start: 4px solid var(--primary);
  border-radius: 4px;
  background: var(--card);
}

.written { max-width: none; font-size: 1.08rem }
