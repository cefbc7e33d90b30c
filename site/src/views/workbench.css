.toolbar { display: flex; flex-wrap: wrap; align-items: center; gap: 0.6rem 1rem }
.toolbar .end { margin-inline-start: auto }
.segmented { background: light-dark(#e6dfd1, #2c2926) }

.option { font-weight: normal }

.width { display: flex; align-items: center; gap: 0.6rem; font-weight: normal; font-variant-numeric: tabular-nums }
.width input { width: 6rem }
.width span { min-width: 4rem }

.sheets { display: flex; flex-wrap: wrap; justify-content: center; gap: 1rem 1.25rem }

/* A sheet is as wide as it can be while all of it stays in the window. */
figure { flex: 1 1 19rem; min-width: 0; max-width: max(19rem, (100dvh - 12rem) * var(--shape)); margin: 0 }
figure:not(:only-child) { max-width: max(22rem, (100dvh - 20rem) * var(--shape)) }

figcaption { display: flex; align-items: center; justify-content: space-between; gap: 0.75rem; height: 1.75rem; margin: 0 0 0.35rem; white-space: nowrap }
figcaption h2 { flex: none; margin: 0; color: var(--foreground); font-size: 1.1rem }
.hint { display: flex; align-items: center; gap: 0.5rem; min-width: 0 }
.hint select { width: 9rem; min-width: 0; height: 1.75rem; min-height: 0; padding-block: 0; font-size: inherit; text-overflow: ellipsis }
.hint button { height: 1.75rem; min-height: 0 }
figcaption label { font-size: inherit }

.paper { position: relative; box-shadow: 0 1px 2px #0003, 0 8px 24px -8px #3d2c1455 }

/* Five tools only fit across a phone if each has its name under its icon. */
@media (width < 30rem) {
  [aria-label="Tool"] { width: 100% }
  [aria-label="Tool"] button { flex: 1; flex-direction: column; gap: 0; height: auto; padding: 0.25rem }
}
