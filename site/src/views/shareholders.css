.company { margin-inline-start: calc(var(--depth) * min(1.5vw, 1rem)) }
.company > header { display: grid; grid-template-columns: 1fr auto; align-items: end; gap: 0 1rem }
.company h3 { grid-column: 1 / -1; margin: 0 }
.company ul { display: grid; gap: 0.625rem; margin: 0; padding: 0; list-style: none }
.company p { margin: 0 }
.position, .listed:not(.danger) { color: var(--muted-foreground) }

.gauge { height: 0.375rem; border-radius: 1rem; overflow: hidden }
.gauge > div { height: 100%; background: var(--over); transition: width 0.2s }
.gauge.overlisted > div { background: var(--fault) }
.gauge.traded { background: var(--traded) }
