.picker { display: grid; gap: 2rem }

.day {
  display: grid; place-content: center; justify-self: center; width: 100%; max-width: 3.25rem;
  aspect-ratio: 1; padding: 0; border-radius: 50%; color: var(--muted-foreground);
}
.day:enabled { background: var(--selected); color: var(--primary-text); font-weight: 650 }
.day:enabled:hover { box-shadow: inset 0 0 0 1px var(--ring) }
.day[aria-pressed=true] { background: var(--primary); color: var(--primary-foreground) }

.times { display: grid; gap: 0.75rem; align-content: start }
h2 { margin: 0; line-height: 2rem }
.starts { display: grid; grid-template-columns: repeat(auto-fill, minmax(7rem, 1fr)); gap: 0.4rem }
.starts button {
  min-height: 2.5rem; border: 1px solid var(--border); background: none;
  color: var(--primary-text); font-weight: 650; font-variant-numeric: tabular-nums;
  height: auto; line-height: 1.15; white-space: normal; text-wrap: balance;
}
.starts button:hover { border-color: var(--ring); background: var(--selected) }

@media (min-width: 44rem) {
  .picker { grid-template-columns: minmax(0, 1fr) 15rem }
}
