.document { gap: 1.75rem; padding: clamp(1rem, 4vw, 3rem); overflow-wrap: anywhere }
section { display: grid; grid-template-columns: minmax(0, 1fr); gap: 0.75rem }
p, h2, h3, h4, ul, blockquote { margin: 0 }
h2 { font-size: clamp(1.6rem, 5vw, 2.25rem) }
h3 { padding-bottom: 0.35rem; border-bottom: 1px solid var(--border) }
blockquote, dd { white-space: pre-line }

header { display: grid; grid-template-columns: minmax(0, 1fr) auto; align-items: center; gap: 0.25rem 1rem }
.kicker, .stamp { font-weight: 700; letter-spacing: 0.12em; text-transform: uppercase }
.kicker { grid-column: 1 / -1; color: var(--over); font-size: 0.75rem }
.stamp { padding: 0.2rem 0.7rem; border: 3px double; border-radius: 0.4rem; color: var(--gap-ink); rotate: -5deg }
.stamp.signed { color: var(--over) }

.declared-person { display: flex; flex-wrap: wrap; align-items: start; gap: 0.5rem 1.5rem; margin-bottom: 0.5rem }
.declared-person > :global(:is(dl, .sum)) { flex: 1 1 18rem }
h4 { width: 100%; font-size: 1.05rem }
.facts { display: grid; grid-template-columns: 8.5rem minmax(0, 1fr); gap: 0.25rem 0.5rem; margin: 0 }
.facts dt { color: var(--muted-foreground) }
.facts dd { margin: 0 }

.signature { max-width: 20rem; margin-top: 1rem; border-bottom: 1px solid; font: italic 1.6rem var(--font-heading) }

@media print {
  .document { padding: 0; border: none; background: none }
  section, footer, .declared-person { break-inside: avoid }
}
