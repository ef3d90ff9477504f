.holding { display: flex; align-items: center }
.holding > div { display: grid; flex: 1; margin-inline: 0.625rem; line-height: 1.3; overflow-wrap: anywhere }
.holding > input { flex: none; width: clamp(4.5rem, 19vw, 7.5rem); margin-inline-end: 0.25rem; text-align: end }
.holding.circular strong { color: var(--fault) }
.effect:not(.danger) { color: var(--muted-foreground) }

.company-icon {
  display: grid;
  flex: none;
  place-content: center;
  width: 2rem;
  height: 2rem;
  border-radius: 0.4rem;
  background: var(--desk);
  box-shadow: inset 0 0 0 1px var(--border);
}
