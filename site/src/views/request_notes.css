.notes { columns: 21rem; column-gap: 1rem }

.note {
  margin-bottom: 1rem;
  padding: 0.9rem 1rem 1rem;
  border: 1px solid var(--border);
  border-radius: 1.1rem;
  background: var(--card);
  break-inside: avoid;
  overflow-wrap: anywhere;
}

header { display: flex; align-items: center; gap: 0.6rem; margin-bottom: 0.7rem }
h2 { flex: 1; margin: 0; font-size: 1.25rem }

p {
  margin: 0;
  padding: 0.7rem 0.9rem;
  border-radius: 1rem 1rem 0.25rem 1rem;
  background: color-mix(in oklab, var(--wood) 35%, var(--card));
  line-height: 1.55;
  white-space: pre-line;
}
