.planner { display: grid; gap: 1.25rem; align-items: start }
.hours { display: grid; grid-template-columns: repeat(4, 1fr); gap: 0.3rem }
.choice[aria-pressed=true] { background: var(--primary); color: var(--primary-foreground) }

.day {
  display: flex; flex-direction: column; align-items: stretch; justify-content: start; gap: 0.1rem;
  min-height: 5.25rem; padding: 0.4rem 0.5rem; border: 1px solid var(--border); border-radius: 8px;
}
.day small { display: block; font-size: 0.75rem; line-height: 1.25; white-space: nowrap }
.day.works { border-color: transparent; background: var(--selected); color: var(--primary-text) }
.day.off { border-style: dashed; background: var(--muted) }
.day:enabled:hover { border-color: var(--ring) }
.day[aria-pressed=true] { background: var(--primary); color: var(--primary-foreground) }
.day:disabled { opacity: 0.45 }
.load, .time-off { font-weight: 650 }

@media (min-width: 60rem) {
  .planner { grid-template-columns: minmax(0, 1fr) 21rem; grid-template-rows: auto 1fr }
  .planner > :nth-child(2) { grid-row: span 2 }
}

@media (max-width: 40rem) {
  .day { min-height: 4.25rem; padding: 0.3rem 0; text-align: center }
  .day small { font-size: 0.65rem }
  .day .time-off { padding-inline: 0.3rem; white-space: normal }
}
