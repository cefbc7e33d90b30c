.heading { display: flex; flex-wrap: wrap; align-items: center; gap: 0.5rem }
.heading h2 { flex: 1 0 auto; margin: 0; font-size: 1.4rem }

.alert ul { margin: 0.25rem 0 0 }
.leaf svg { display: block; width: 100%; background: white }

article { overflow-wrap: anywhere }
article h3 { margin: 0; font-size: 1.05rem }
article p { margin: 0.15rem 0 0.9rem }

@media screen {
  .export { width: min(70rem, 100vw - 2rem); max-width: none }
  .contents { display: flex; flex-wrap: wrap; align-items: start; gap: 1.5rem }
  .pages { display: grid; flex: 3 1 24rem; grid-template-columns: 1fr 1fr; gap: 0.75rem }
  .leaf { border: 1px solid var(--border); box-shadow: 0 2px 8px #0002 }
  .leaf.level:first-child, .pages p { grid-column: 1 / -1; margin: 0 }
  article { flex: 2 1 18rem }
}

@media print {
  .export { display: block; margin: 0; padding: 0; border: 0; max-width: none }
  .screen-only { display: none }
  .contents { margin: 0 }
  .leaf { break-inside: avoid }
  .leaf + .leaf { break-before: page }
  .leaf svg { width: var(--true-width); max-width: none; margin: auto }
}
