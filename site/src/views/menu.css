.courses { display: grid; grid-template-columns: repeat(4, minmax(0, 1fr)); gap: 1rem; align-items: start }

.course {
  display: grid;
  gap: 0.6rem;
  padding: 0.75rem;
  border-radius: 1.1rem;
  background: var(--course-soft);
  overflow-wrap: anywhere;
}

header { display: flex; align-items: center; gap: 0.5rem; margin: 0.1rem 0 0.2rem }
header div { flex: 1; white-space: nowrap }
header small, header .link { font-size: 0.75rem }
h2 { margin: 0; font-size: 1.3rem; line-height: 1.05 }
ul { display: contents; list-style: none }

.coverage { align-self: start; background: var(--card); white-space: nowrap }

@media (max-width: 76rem) { .courses { grid-template-columns: repeat(2, minmax(0, 1fr)) } }
@media (max-width: 44rem) { .courses { grid-template-columns: minmax(0, 1fr) } }
