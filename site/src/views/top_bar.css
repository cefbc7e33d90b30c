header {
  display: flex;
  flex-wrap: wrap;
  grid-column: 1 / -1;
  align-items: center;
  gap: 0.5rem 1rem;
  padding: 0.6rem 1rem;
  border-bottom: 1px solid var(--border);
  background: var(--card);
}

h1 { display: flex; align-items: center; gap: 0.5rem; margin: 0; font-size: 1.3rem }
h1 :global(svg) { color: var(--primary-text) }

p { flex: 1 1 0; margin: 0; overflow: hidden; text-overflow: ellipsis; white-space: nowrap }
.row { --gap: 0.35rem }
