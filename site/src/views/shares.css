.bar { display: flex; gap: 2px; height: 1.125rem; border-radius: 0.35rem; overflow: hidden }
.bar > div { min-width: 2px; transition: width 0.2s }

.is-over { background: var(--over) }
.is-under { background: var(--under) }
.is-unexplained { background: var(--hatching) }
.bar, .swatch { print-color-adjust: exact }

.swatch { display: inline-block; width: 0.7rem; height: 0.7rem; border-radius: 0.2rem }
.owner { display: flex; flex-wrap: wrap; align-items: center; gap: 0 0.5rem }
.name, .ratio { overflow-wrap: anywhere }
.shares :global(:is(td, th)) { height: auto; padding-block: 0.3rem }
