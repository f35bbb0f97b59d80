.dish {
  position: relative;
  display: grid;
  gap: 0.3rem;
  padding: 0.75rem 0.9rem;
  border: 1px solid var(--border);
  border-radius: var(--radius);
  background: var(--card);
  box-shadow: 0 1px 2px #3a1f0a12;
}

h3 { font-size: 1.15rem; line-height: 1.2 }
h3, p { margin: 0 }
p { color: var(--muted-foreground); font-size: 0.82rem }

button {
  position: static;
  display: flex;
  justify-content: space-between;
  gap: 0.5rem;
  width: 100%;
  font: inherit;
  text-align: start;
}

/* The title's button covers the whole card. */
button::after { content: ""; position: absolute; inset: 0 }
button :global(svg) { flex: none; color: var(--muted-foreground); font-size: 0.75rem }
.dish:hover { border-color: var(--course) }

.cook { margin-top: -0.2rem }
.servings, .dots { display: flex; flex-wrap: wrap; align-items: center; gap: 0.1rem 0.5rem }
.dots { gap: 3px }
.dots i { width: 0.65rem; height: 0.65rem; border: 1.5px solid var(--course); border-radius: 50% }
.dots .taken { background: var(--course) }

.caution { display: flex; gap: 0.35rem; color: var(--warning); font-weight: 600 }
.caution :global(svg) { flex: none; margin-top: 0.15em }
