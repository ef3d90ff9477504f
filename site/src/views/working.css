.sum { padding: 0.625rem 0.75rem; border-radius: 0.5rem; background: var(--desk); font-size: 0.875rem }
h4, h5 { margin: 0 0 0.4rem; color: var(--muted-foreground); font: 700 0.75rem var(--font-sans); letter-spacing: 0.06em; text-transform: uppercase }
.working { display: grid; grid-template-columns: minmax(0, 1fr); gap: 0.3rem; margin: 0 }
.working > div { display: flex; flex-wrap: wrap; gap: 0 1rem; overflow-wrap: anywhere }
dt { color: inherit }
dd { margin: 0 0 0 auto; text-align: end; font-variant-numeric: tabular-nums }
.total { padding-top: 0.3rem; border-top: 1px solid var(--border); font-weight: 700 }
.total:first-child { padding-top: 0; border-top: none }
