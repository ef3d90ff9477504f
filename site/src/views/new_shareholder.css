.entry { display: grid; gap: 0.625rem; padding: 0.75rem; border-radius: 0.5rem; background: var(--desk) }
.segmented { justify-self: start; align-self: start }

.entry-fields {
  display: grid;
  grid-template: auto auto / minmax(0, 1fr) 7.5rem;
  grid-auto-flow: column;
  gap: 0.25rem 0.5rem;
}
