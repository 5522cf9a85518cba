.question { --gap: 0.75rem; padding: var(--sheet-padding); outline: none }
.question h2 { font-size: 1.25rem }
.choices { display: grid; gap: 0.5rem }

.choice {
  display: flex;
  align-items: center;
  gap: 0.75rem;
  width: 100%;
  padding: 0.85rem 1rem;
  border: 1px solid var(--border);
  border-radius: var(--radius);
  font-size: 1rem;
  font-weight: 400;
}

.choice-text { flex: 1 }
label.choice:not(.wrong):hover { border-color: var(--primary); cursor: pointer }
.choice:has(:checked) { border-color: var(--primary); box-shadow: 0 0 0 1px var(--primary) }
.choice.wrong { background: var(--muted); color: var(--muted-foreground); opacity: 1 }
.choice.wrong .choice-text { text-decoration: line-through }
.choice.right { border-color: var(--right); background: var(--right-wash); color: var(--right); font-weight: 600 }
.choice input { margin: 0 }
p.choice { max-width: none }
