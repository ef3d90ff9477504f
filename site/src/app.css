.page { max-width: 88rem; margin-inline: auto; padding: 0 clamp(0.75rem, 3vw, 2rem) 3rem }

.masthead { display: flex; flex-wrap: wrap; align-items: center; gap: 0.25rem 1rem; padding-block: 1rem 0.5rem }
.masthead h1 { display: flex; align-items: center; gap: 0.6rem; margin: 0 auto 0 0; font-size: 1.35rem }
.masthead h1 :global(svg) { color: var(--over); rotate: 180deg }

.workspace, .review { display: grid; grid-template-columns: minmax(0, 1fr); gap: 2rem; align-items: start }

@media screen and (min-width: 62rem) {
  .review { grid-template-columns: minmax(0, 1fr) 23rem }
  .workspace { grid-template-columns: minmax(0, 5fr) minmax(0, 6fr) }

  .workspace > aside {
    --chart-height: max(22rem, 56dvh);
    position: sticky;
    top: 1rem;
    max-height: calc(100dvh - 2rem);
    grid-auto-rows: max-content;
    overflow-y: auto;
  }
}

.steps { margin-bottom: 1.25rem; counter-reset: step }

.step-label::before {
  counter-increment: step;
  content: counter(step) / "";
  display: inline-grid;
  place-content: center;
  width: 1.3rem;
  height: 1.3rem;
  margin-inline-end: 0.4rem;
  border-radius: 50%;
  background: var(--border);
  font-size: 0.75rem;
}

:global([aria-selected="true"]) .step-label::before { background: var(--over); color: var(--paper) }
.next { justify-self: end }
