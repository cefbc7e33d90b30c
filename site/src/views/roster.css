ul { display: grid; grid-template-columns: minmax(0, 1fr); gap: 2px; margin: 0; padding: 0; list-style: none }

li { margin: 0; border: 1px solid transparent; border-radius: var(--radius) }
li.selected { border-color: var(--primary); background: var(--background) }

.choose { display: flex; align-items: center; justify-content: start; gap: 0.75rem; width: 100%; padding: 0.35rem 0.6rem; border-radius: inherit; text-align: start; overflow-wrap: anywhere }
.choose[aria-pressed="true"] { background: none }

/* A detail's row has one line of text, where a region's has two. */
.choose.detail { padding-block: 0.5rem }

.editor { display: grid; grid-template-columns: 1fr 2.75rem; gap: 0.6rem; align-items: end; padding: 0.3rem 0.6rem 0.7rem }
.editor > button { width: 100% }
