.facts { display: grid; grid-template-columns: 5.5rem minmax(0, 1fr); gap: 0.9rem 1rem }
dt { margin: 0; color: var(--muted-foreground); font-weight: 400 }
dd { margin: 0; color: var(--foreground); overflow-wrap: anywhere; white-space: pre-line }
