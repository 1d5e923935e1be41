ul { display: grid; grid-template-columns: minmax(0, 1fr); gap: 0.5rem; padding: 0; list-style: none }

.call {
  display: flex; align-items: center; gap: 1rem; padding: 0.65rem 1rem 0.65rem 0.65rem;
  border: 1px solid var(--border); border-radius: 14px; color: inherit; text-decoration: none;
}
.call:hover { border-color: var(--ring) }

.date {
  display: grid; flex: none; width: 4.5rem; padding-block: 0.45rem; border-radius: 8px;
  background: var(--selected); color: var(--primary-text); text-align: center; line-height: 1.3;
}
.date small { color: inherit }
.summary { display: grid; flex: 1; min-width: 0 }
.summary .muted { overflow: hidden; text-overflow: ellipsis; white-space: nowrap }
.canceled .date { background: var(--secondary); color: var(--muted-foreground) }
.canceled strong { color: var(--muted-foreground); text-decoration: line-through }
