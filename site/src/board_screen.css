h2 { font-size: 1.25rem }

.pinned {
  display: grid;
  grid-template-columns: repeat(auto-fill, minmax(min(19rem, 100%), 1fr));
  gap: 1.5rem 1.25rem;
  padding: 0;
  list-style: none;
}

.figures { display: grid; grid-template-columns: repeat(3, 1fr); gap: 1rem }
.figures > div { display: flex; flex-direction: column-reverse; justify-content: start }
.figures dt { color: var(--muted-foreground); font-weight: 400; line-height: 1.3 }
.figures dd { margin: 0; font: 700 2rem / 1.2 var(--font-heading); font-variant-numeric: lining-nums }

.stages { display: grid; grid-template-columns: repeat(auto-fit, minmax(min(17rem, 100%), 1fr)); align-items: start; gap: 2rem 1.25rem; margin-top: 2rem }
.vacant { padding: 1.25rem; border: 1px dashed var(--input); border-radius: 4px; text-align: center }
