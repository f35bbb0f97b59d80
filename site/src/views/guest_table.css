.guests {
  margin-inline: 0;
  padding: 0.25rem 1rem 0;
  border: 1px solid var(--border);
  border-radius: 1.1rem;
  background: var(--background);
}

.link { font-weight: 700 }

.helping::before {
  content: "";
  display: inline-block;
  width: 0.55rem;
  height: 0.55rem;
  margin-inline-end: 0.4rem;
  border-radius: 50%;
  background: var(--course);
}

.cooking { display: block; color: var(--muted-foreground) }
.host-cooking { margin-top: 0.75rem }
