h2 { margin: 0.5rem 0 -0.75rem; font-size: 1.1rem }

.measure { display: flex; justify-content: space-between }
.measure span { color: var(--primary-text); font-weight: 600; font-variant-numeric: tabular-nums }

.textures { --swatch-size: 2.6rem; display: grid; grid-template-columns: repeat(5, 1fr); gap: 2px }
.textures button { display: flex; flex-direction: column; align-items: center; justify-content: start; gap: 0.2rem; padding: 0.35rem 0.1rem; border-radius: 8px; font-size: 0.75rem; line-height: 1.1; text-align: center }
.textures button[aria-pressed="true"] { background: var(--primary); color: var(--primary-foreground) }

ul { --swatch-size: 1.6rem; margin: 0; padding: 0; list-style: none }
li { display: flex; align-items: center; gap: 0.25rem; margin: 0; padding: 0.2rem 0; border-top: 1px solid var(--border); font-size: 0.85rem }
li span { flex: 1; padding-inline-start: 0.35rem }
