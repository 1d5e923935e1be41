.calendar { display: grid; gap: 0.75rem; align-content: start; min-width: 0 }
.row { --gap: 0.25rem }
h2 { margin: 0 }
.days { display: grid; grid-template-columns: repeat(7, minmax(0, 1fr)); gap: 0.3rem }
.weekday { padding-bottom: 0.25rem; text-align: center; color: var(--muted-foreground) }
