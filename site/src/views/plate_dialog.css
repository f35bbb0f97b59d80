header { display: flex; align-items: center; justify-content: start; gap: 1rem; margin: 0 0 1rem }
h2, h3, p, ul { margin: 0; overflow-wrap: anywhere }
h3 { font-size: 1.15rem }

section {
  display: grid;
  grid-template-columns: auto 1fr;
  column-gap: 0.8rem;
  margin: 0;
  padding-block: 0.7rem;
  border-top: 1px solid var(--border);
}

.emblem { grid-row: span 2 }
ul { padding: 0; color: var(--muted-foreground); font-size: 0.85rem; list-style: none }
li { margin: 0 }
