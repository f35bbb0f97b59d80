em { color: var(--primary-text); font-size: 0.85em }
.unknown { color: var(--warning); font-weight: 700 }
.question { padding: 0.75rem; border-radius: var(--radius); background: var(--warning-soft) }
button.plain { display: inline-flex; padding: 0.2rem; color: var(--muted-foreground); font-size: 0.8em }
