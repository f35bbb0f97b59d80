.dining-table {
  --plate-size: 5.5rem;
  --seat-width: 8.25rem;
  display: grid;
  gap: 0.5rem;
  padding-block: 1rem 0.75rem;
  border-radius: 1.75rem;
  background: linear-gradient(100deg, var(--wood), var(--wood-shine) 45%, var(--wood));
  box-shadow: inset 0 -6px 0 #5a351426, 0 14px 28px -18px #3a1f0a99;
}

.crowded { --plate-size: 3.25rem; --seat-width: 4.5rem; font-size: 0.85em }
.crowded small { display: none }

.seats { display: flex; flex-wrap: wrap; justify-content: space-evenly; min-height: 2rem; padding-inline: 0.5rem }

.seat {
  display: flex;
  flex-direction: column;
  align-items: center;
  justify-content: start;
  gap: 0;
  width: var(--seat-width);
  padding: 0.25rem 0;
  border-radius: var(--radius);
  line-height: 1.25;
  text-align: center;
}

.seat:hover { background: #ffffff30 }
.seat strong { margin-top: 0.4rem }
.seat small { font-size: 0.72rem; color: inherit; opacity: 0.8 }
.seat :is(strong, small) { max-width: 100%; overflow: hidden; text-overflow: ellipsis; white-space: nowrap }

.runner {
  display: grid;
  place-items: center;
  padding: 0.9rem;
  background:
    repeating-linear-gradient(90deg, var(--gingham) 0 15px, transparent 15px 30px),
    repeating-linear-gradient(var(--gingham) 0 15px, transparent 15px 30px),
    var(--china);
  box-shadow: 0 2px 5px #3a1f0a33;
}

.verdict {
  display: grid;
  padding: 0.6rem 1.75rem 0.7rem;
  border-radius: 0.4rem;
  background: var(--card);
  box-shadow: 0 3px 8px #3a1f0a55;
  text-align: center;
  overflow-wrap: anywhere;
}

.verdict strong { font: 700 1.55rem/1.25 var(--font-heading) }
.verdict span { color: var(--muted-foreground) }
.verdict .unagreed { color: var(--warning); font-weight: 600 }
.happy strong { color: var(--success) }
.runner:has(.happy) { --gingham: #3f8f4f59 }

.plate {
  --size: var(--plate-size, 5.5rem);
  display: grid;
  flex: none;
  grid-template: 1fr 1fr / 1fr 1fr;
  gap: calc(var(--size) * 0.025);
  width: var(--size);
  height: var(--size);
  padding: calc(var(--size) * 0.11);
  border-radius: 50%;
  background: var(--china);
  box-shadow: inset 0 0 0 3px var(--china), inset 0 0 0 4px #5b7fb066, 0 3px 7px #3a1f0a59;
}

/* Each icon is nudged toward the middle of the plate, which is where its quarter looks centered. */
.quarter {
  display: grid;
  place-items: center;
  min-width: 0;
  min-height: 0;
  border: 1.5px solid transparent;
  background: var(--course);
  color: #fff;
  transition: background-color 0.5s, color 0.5s;
}

.quarter :global(svg) { width: calc(var(--size) * 0.19); height: calc(var(--size) * 0.19) }
.quarter:nth-child(1) { border-radius: 100% 12% 12% 12%; padding: 16% 0 0 16% }
.quarter:nth-child(2) { border-radius: 12% 100% 12% 12%; padding: 16% 16% 0 0 }
.quarter:nth-child(3) { border-radius: 12% 12% 12% 100%; padding: 0 0 16% 16% }
.quarter:nth-child(4) { border-radius: 12% 12% 100% 12%; padding: 0 16% 16% 0 }
.quarter.missing { border: 1.5px dashed var(--destructive); background: transparent; color: #9a8b7e88 }

/* With room to spare, names go beside the plates, which keeps the menu in sight. */
@media (min-width: 76rem) {
  .roomy .seat {
    display: grid;
    grid-template: 1fr 1fr / auto minmax(0, 1fr);
    justify-items: start;
    column-gap: 0.7rem;
    width: 13.75rem;
    padding-inline: 0.4rem;
    text-align: start;
  }

  .roomy .plate { grid-row: span 2 }
  .roomy .seat strong { align-self: end; margin: 0; font-size: 1.05rem }
  .roomy .seat small { align-self: start; max-height: 2.5em; font-size: 0.8rem; white-space: normal }
}

@media (max-width: 44rem) {
  .dining-table { --plate-size: 3.5rem; --seat-width: 4rem; border-radius: 1.25rem; font-size: 0.9em }
  .seat small { display: none }
  .verdict { padding-inline: 1rem }
  .verdict strong { font-size: 1.25rem }
}
