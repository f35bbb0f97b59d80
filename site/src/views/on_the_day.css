.day { display: grid; grid-template-columns: minmax(0, 2fr) minmax(0, 3fr); gap: 2rem; overflow-wrap: anywhere }

header { display: flex; align-items: center; justify-content: space-between; min-height: 2.25rem; margin-bottom: 0.75rem }
h2 { font-size: 1.3rem }
h2, h3, p, ol, li { margin: 0 }

.timeline { padding: 0; list-style: none }
.timeline li { display: grid; grid-template-columns: 4.75rem 1fr }
.timeline time { font-weight: 700 }

.timeline li > div {
  position: relative;
  display: grid;
  gap: 0.3rem;
  padding: 0 0 1rem 1rem;
  border-left: 2px solid var(--wood);
}

.timeline li > div::before {
  content: "";
  position: absolute;
  top: 0.3rem;
  left: -6px;
  width: 10px;
  height: 10px;
  border-radius: 50%;
  background: var(--primary);
}

.serving { padding: 0.5rem 0.75rem; border-radius: var(--radius); background: var(--course-soft) }
.serving h3 { font-size: 1.1rem }

.cards { display: grid; grid-template-columns: repeat(auto-fill, minmax(13.5rem, 1fr)); gap: 0.75rem }

.table-card {
  display: grid;
  align-content: center;
  justify-items: center;
  gap: 0.35rem;
  min-height: 9rem;
  padding: 0.9rem;
  border: 4px double var(--course);
  background: var(--card);
  text-align: center;
  break-inside: avoid;
}

.table-card h3 { font-size: 1.35rem; line-height: 1.15 }
.table-card > p { font: italic 0.95rem/1.3 var(--font-heading) }

@media (max-width: 56rem) { .day { grid-template-columns: minmax(0, 1fr) } }

@media print {
  .day { display: block }
  .table-cards { break-before: page }
  button { display: none }
}
