.bar { display: flex; height: 1.125rem; border-radius: 0.35rem; overflow: hidden }
.bar > div { box-shadow: inset -1px 0 var(--paper); transition: width 0.2s }

.is-over { background: var(--over) }
.is-under { background: var(--under) }
.is-traded { background: var(--traded) }
.is-unexplained { background: var(--hatching) }
.bar, .swatch { print-color-adjust: exact }

.control-badge { background: color-mix(in srgb, var(--control) 14%, var(--paper)); color: var(--control) }
.traded-badge { background: color-mix(in srgb, var(--traded) 14%, var(--paper)); color: var(--traded) }
.swatch { display: inline-block; width: 0.7rem; height: 0.7rem; border-radius: 0.2rem }
.owner { display: flex; flex-wrap: wrap; align-items: center; gap: 0 0.5rem }
.name, .ratio { overflow-wrap: anywhere }
.shares :global(tr) { --row-background: var(--paper) }
.shares :global(:is(td, th)) { min-width: 0; height: auto; padding-block: 0.3rem; background: var(--paper) }

/* The table shrinks to fit a phone, so that no figure is cut off. */
.shares :global(table) { min-width: 0 !important; table-layout: auto }
.shares :global(:is(td, th):first-child) { width: 55% }
