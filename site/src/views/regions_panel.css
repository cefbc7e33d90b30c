ul { display: grid; grid-template-columns: minmax(0, 1fr); gap: 2px; margin: 0; padding: 0; list-style: none }

li { margin: 0; border: 1px solid transparent; border-radius: var(--radius) }
li.selected { border-color: var(--primary); background: var(--background) }

.choose { display: flex; align-items: center; gap: 0.75rem; width: 100%; padding: 0.35rem 0.6rem; border-radius: inherit }
.choose[aria-pressed="true"] { background: none }
.paint { flex: none; width: 1.6rem; height: 1.6rem; border: 1px solid #8888; border-radius: 50% }
.words { display: grid; flex: 1; line-height: 1.25; text-align: start; overflow-wrap: anywhere }

.editor { display: grid; grid-template-columns: 1fr 2.75rem; gap: 0.6rem; align-items: end; padding: 0.3rem 0.6rem 0.7rem }
.editor input[type="color"], .editor > button { width: 100% }
.placing { display: flex; flex-wrap: wrap; grid-column: 1 / -1; gap: 0.6rem }
