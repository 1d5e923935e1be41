figure { margin-inline: 0 }
figcaption { --gap: 0.5rem 1.25rem; margin: 0 0 1rem }
h2 { color: var(--foreground) }
.key { display: flex; align-items: center; gap: 0.4rem }
.swatch { width: 0.9rem; height: 0.9rem; border-radius: 3px; background: var(--chart-1) }
.swatch.line { width: 3px; background: var(--foreground) }

.host { display: grid; grid-template: "name track score" / 11rem minmax(0, 1fr) 6.5rem; gap: 0 1rem }
.name, .score { display: grid; align-content: center; overflow-wrap: anywhere }
.name { grid-area: name }
.score { grid-area: score; text-align: end; font-variant-numeric: tabular-nums }

.track {
  grid-area: track; position: relative; display: grid; align-items: center; min-height: 3.6rem;
  border-right: 1px solid var(--border); print-color-adjust: exact;
  background: linear-gradient(to right, var(--border) 1px, transparent 1px) 0 0 / 25% 100%;
}
.bar { height: 1.4rem; border-radius: 0 5px 5px 0; background: var(--chart-1) }
.mark {
  position: absolute; width: 3px; height: 2.2rem; margin-left: -1.5px; border-radius: 2px;
  background: var(--foreground); box-shadow: 0 0 0 1px var(--card);
}

.axis { grid-area: track; display: flex; justify-content: space-between; padding-top: 0.3rem }
.axis small { display: flex; justify-content: center; width: 0; white-space: nowrap }

@media (max-width: 40rem) {
  .host { grid-template: "name score" "track track" / minmax(0, 1fr) auto }
  .name, .score { padding-block: 0.6rem 0.25rem }
  .track { min-height: 2.4rem }
}
