@import "stet/look";

@palette { color: #b5432c; gray: warm }

:root {
  --radius: 0.65rem;
  --font-heading: "Iowan Old Style", "Palatino Linotype", Palatino, Georgia, "Liberation Serif", serif;
  --paper: light-dark(#fcf8f1, #191512);
  --china: light-dark(#fffdf8, #2c2724);
  --wood: light-dark(#ebcfa4, #4a3322);
  --wood-shine: light-dark(#f4dfbd, #5a402b);
  --gingham: #c9452e59;
}

html, body { background: var(--paper) }

h2, h3 { font-family: var(--font-heading) }

main.flow { max-width: 80rem; padding-top: 1.25rem }

[role="tab"] { font-size: 1rem; font-weight: 600 }
[role="tabpanel"] { margin-top: 1rem; padding-top: 0 }
[role="tablist"] { margin-bottom: 0 }

.small-print { margin-top: 2rem; font-size: 0.8rem }

/* Each course has its color wherever it appears. */
[data-course] { --course-soft: color-mix(in oklab, var(--course) 13%, var(--card)) }
[data-course="starter"] { --course: #cf8f16 }
[data-course="main"] { --course: #c4552f }
[data-course="side"] { --course: #4f8f4a }
[data-course="dessert"] { --course: #9a5296 }

.emblem {
  display: grid;
  flex: none;
  place-items: center;
  width: 2.25rem;
  height: 2.25rem;
  border-radius: 50%;
  background: var(--course);
  color: #fff;
  font-size: 1.1rem;
}

.eyebrow {
  color: var(--primary-text);
  font-size: 0.72rem;
  font-weight: 700;
  letter-spacing: 0.09em;
  text-transform: uppercase;
}

/* The data table gives its wrapping columns all the same least width, though Brings needs more
   than a name does. Up to 48rem the rows are cards, whose padding holds their labels. */
@media (width > 48rem) {
  .guests td.wrap { min-width: 5rem }
  .guests td.wrap:has(.cooking) { min-width: 10rem }
  .guests :is(th, td) { padding-inline: 0.5rem }
  .guests :is(th, td):first-child { padding-inline-start: 0 }
}

/* Forms */
.form-dialog { width: min(38rem, 100vw - 1.5rem); max-width: none }
.form-dialog h2 { font-size: 1.5rem; overflow-wrap: anywhere }
.form-dialog footer { flex-wrap: wrap }
.apart { margin-inline-end: auto }

.question { padding: 0.75rem; border-radius: var(--radius); background: var(--warning-soft) }

.field { display: grid; gap: 0.35rem }
.field-row { display: flex; flex-wrap: wrap; gap: 0.75rem }
.field-row > * { flex: 1 1 7.5rem; min-width: 0 }
.field-row > .grow { flex-grow: 4 }
.field-row :is(input, select) { width: 100% }

.choices { display: flex; flex-flow: row wrap; gap: 0.35rem }

.choices label {
  display: flex;
  align-items: center;
  gap: 0.4rem;
  padding: 0.25rem 0.7rem 0.25rem 0.55rem;
  border: 1px solid var(--border);
  border-radius: 1rem;
  font-size: 0.85rem;
  cursor: pointer;
}

.choices input { margin: 0 }
.choices label:has(:checked) { border-color: var(--primary); background: var(--selected) }

@media print {
  .dining-table, .tools, [role="tablist"] { display: none !important }
}
