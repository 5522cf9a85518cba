.what-changed {
  display: grid;
  gap: 0.4rem;
  padding: 1rem 1.15rem;
  border: 1px solid var(--border);
  border-inline-start: 4px solid var(--primary);
  border-radius: 4px;
  background: var(--card);
}

.what-changed p { max-width: none; margin: 0 }
.written { font-size: 1.08rem }
