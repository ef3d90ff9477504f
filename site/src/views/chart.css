svg { display: block; width: 100%; max-height: var(--chart-height, 44rem); text-anchor: middle }
text { fill: var(--foreground) }
g, .ribbon { transition: opacity 0.15s }
.dim { opacity: 0.2 }

.ribbon { --tone: var(--over); fill: var(--tone); fill-opacity: 0.25; stroke: var(--tone); stroke-opacity: 0.35; stroke-width: 0.75 }
.ribbon.is-in_circle { --tone: var(--fault) }
.ribbon.is-unlisted { --tone: var(--gap-ink); fill: url(#hatching); fill-opacity: 1 }

.ribbon.is-closes_circle {
  --tone: var(--fault);
  fill: none;
  stroke-opacity: 1;
  stroke-width: 2;
  stroke-dasharray: 5 4;
  marker-end: url(#arrow);
}

.arrow { fill: var(--fault) }
.stripe { fill: var(--gap-fill) }

.node rect { fill: var(--desk); stroke: color-mix(in srgb, var(--foreground) 35%, var(--paper)) }
.node-name { font-size: 12.5px }
.node-share { font-size: 15px; font-weight: 700 }
.node.is-business rect { fill: var(--foreground); stroke: none }
.node.is-over rect { fill: var(--over); stroke: none }
.node.is-business text, .node.is-over text { fill: var(--paper) }
.node.is-under rect { fill: color-mix(in srgb, var(--under) 18%, var(--paper)); stroke: var(--under) }
.node.is-unlisted rect { fill: color-mix(in srgb, var(--gap-fill) 25%, var(--paper)); stroke: var(--gap-ink); stroke-dasharray: 4 3 }
.node.is-traded > rect { fill: color-mix(in srgb, var(--traded) 12%, var(--paper)); stroke: var(--traded) }
.node .node-badge { font-size: 10.5px; font-weight: 700 }
.node .control-badge > rect { fill: var(--control); stroke: var(--paper) }
.node .traded-badge > rect { fill: var(--traded); stroke: var(--paper) }
.node .node-badge > text { fill: var(--paper) }

.stake-label { font-size: 11.5px; font-weight: 600; pointer-events: none }
.stake-label rect { fill: var(--paper); stroke: var(--border) }
.is-unlisted text { fill: var(--gap-ink) }
.is-in_circle text, .is-closes_circle text { fill: var(--fault) }

/* This leaves room for the zoom buttons. */
@media screen and (max-width: 40rem) {
  svg { padding-bottom: 3rem }
}

/* The whole chart is printed, however far it's zoomed in. */
@media print {
  .chart :global(div) { transform: none !important; scale: none !important; translate: none !important }
  svg { max-height: 30rem }
  .chart :global(button) { display: none }
}
