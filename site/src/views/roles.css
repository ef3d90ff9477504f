h3, p { margin: 0 }

.role { display: grid; grid-template-columns: minmax(0, 1fr); gap: 0.375rem }
.role > header { display: flex; align-items: center }
.role strong { flex: 1; margin-inline: 0.625rem; overflow-wrap: anywhere }

.entry { display: grid; grid-template-columns: minmax(0, 1fr); gap: 0.625rem; max-width: none; padding: 0.75rem; border-radius: 0.5rem; background: var(--desk) }
.entry label { display: block; margin-bottom: 0.25rem }
.entry :global(input) { width: 100% }
