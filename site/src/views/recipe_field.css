em { color: var(--primary-text); font-size: 0.85em }
.unknown { color: var(--warning); font-weight: 700 }
button.plain { display: inline-flex; padding: 0.2rem; color: var(--muted-foreground); font-size: 0.8em }
.from-name { margin-top: 0.5rem; font-size: 0.85rem }
