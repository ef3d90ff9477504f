.row { --gap: 0.125rem }

.banner {
  display: flex;
  flex-wrap: wrap;
  align-items: center;
  justify-content: space-between;
  gap: 0.5rem 1rem;
  margin-bottom: 0.5rem;
  padding: 0.5rem 0.625rem 0.5rem 1rem;
  border-radius: 0.625rem;
  background: color-mix(in srgb, var(--over) 11%, var(--desk));
}

.banner p { margin: 0 }
