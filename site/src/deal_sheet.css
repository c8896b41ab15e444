header { display: flex; align-items: start; justify-content: space-between; gap: 1rem }
h3 { margin: 1.5rem 0 0.5rem; font-size: 0.9rem }

.steps { display: block; margin: 0; font-size: 0.85rem }
.steps div { display: flex; justify-content: space-between; padding: 0.35rem 0; border-top: 1px solid var(--border) }
.steps div:last-child { font-weight: 700 }
.steps dt, .steps dd { margin: 0; color: inherit; font: inherit }

.promises { position: relative; margin-right: 5.25rem; padding-top: 1.4rem; font-size: 0.75rem }
.promises p { position: relative; display: flex; align-items: center; height: 1.2rem }
.bar { flex: none; height: 0.55rem; border-radius: 1rem }

/* The dates are in the margin, where the quarter's end can't be. A leader joins each to its bar. */
.date { position: absolute; left: calc(100% + 0.5rem); white-space: nowrap }
.promises p::after { content: ""; flex: 1; border-top: 1px solid var(--border) }

.quarter-end { position: absolute; top: 1.1rem; bottom: 0; border-left: 1px dashed var(--input) }
.quarter-end span { position: absolute; bottom: 100%; translate: -50%; white-space: nowrap }

.diary { display: grid; grid-template-columns: max-content 1fr; column-gap: 1rem; margin: 0; padding: 0; font-size: 0.85rem }
.diary li { display: grid; grid-column: span 2; grid-template-columns: subgrid; margin: 0; padding: 0.35rem 0; border-top: 1px solid var(--border) }
