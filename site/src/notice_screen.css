.notice-text { margin-block: 0.75rem; font-size: 1.08rem; line-height: 1.6 }

.clarification {
  display: grid;
  gap: 0.4rem;
  padding: 1rem 1.15rem;
  border-radius: 3px 3px 16px 3px;
  background: var(--amber-wash);
  font-size: 1rem;
}
