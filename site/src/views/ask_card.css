.ask {
  display: grid;
  gap: 0.35rem;
  margin: 0;
  padding: 0.75rem 0.85rem;
  border: 2px dashed var(--course);
  border-radius: var(--radius);
}

h3 { font-size: 1.3rem; line-height: 1.15 }
h3, p { margin: 0 }

.spare { color: var(--muted-foreground); font-size: 0.85rem }
.hungry { font-size: 0.85rem }
.hungry span { display: block; margin-top: 0.35rem; color: var(--muted-foreground) }
.hungry .nobody { color: var(--warning); font-weight: 600 }
.ideas { display: flex; flex-wrap: wrap; gap: 0.3rem; margin-bottom: 0.25rem }
.ideas button { border: 1px solid var(--course); border-radius: 1rem; background: var(--card) }
.ideas button:hover { background: var(--course-soft) }

.remedy {
  display: flex;
  align-items: center;
  justify-content: space-between;
  padding-top: 0.45rem;
  border-top: 1px solid color-mix(in oklab, var(--course) 35%, transparent);
  border-radius: 0;
  font-size: 0.85rem;
  font-weight: 600;
  text-align: start;
}

.remedy:hover { color: var(--primary-text) }
.remedy small { display: block; color: var(--muted-foreground); font-weight: 400 }
