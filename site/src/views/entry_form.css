.entry { display: grid; gap: 0.625rem; padding: 0.75rem; border-radius: 0.5rem; background: var(--desk) }

.entry-fields { display: grid; grid-template-columns: minmax(0, 1fr) 7.5rem; gap: 0.5rem }
.entry-fields label { display: block; margin-bottom: 0.25rem }
.entry-fields :global(input) { width: 100% }

/* A description is longer than a stake, so it has a line of its own. */
.for-role { grid-template-columns: minmax(0, 1fr); max-width: none }
.for-role .entry-fields { grid-template-columns: minmax(0, 1fr); gap: 0.625rem }
