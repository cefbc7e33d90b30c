@import "stet/look";

@palette { color: #1f5a7a; gray: warm }

:root {
  --font-heading: "Iowan Old Style", "Palatino Linotype", Georgia, "Liberation Serif", serif;
  --desk: light-dark(#f3eee4, #1b1917);
}

.studio { display: grid; grid-template-columns: minmax(0, 1fr); min-height: 100dvh; background: var(--desk) }
.studio > aside { padding: 0.5rem 1rem 1.5rem; background: var(--card) }
.studio [role="tabpanel"] { padding-top: 1rem }
.studio > main { display: grid; grid-template-columns: minmax(0, 1fr); gap: 1rem; align-content: start; padding: 1rem 1.25rem 2rem }

.findings { display: grid; grid-template-columns: repeat(auto-fit, minmax(min(19rem, 100%), 1fr)); gap: 1.25rem; margin-top: 0.5rem }

@media screen and (width >= 56rem) {
  .studio { grid-template: auto minmax(0, 1fr) / 20.5rem minmax(0, 1fr); height: 100dvh }
  .studio > aside { position: relative; overflow-y: auto; border-right: 1px solid var(--border) }
  .studio > main { position: relative; overflow-y: auto }
}

@media (width < 56rem) {
  .studio > aside { order: 1 }
}

/* The margins are small enough that a browser never has to shrink a master to fit. */
@page upright { size: portrait; margin: 6mm }
@page level { size: landscape; margin: 6mm }

/* A page's name is ignored inside a dialog, so it goes on the root. */
:root:has(.leaf) { page: upright }
:root:has(.leaf.level) { page: level }

/* The page would be printed under the dialog, and a long side panel would add a blank sheet. */
@media print {
  .studio:has(.leaf) > :is(header, aside, main) { display: none }
}
