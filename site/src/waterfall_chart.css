#moved { --label: 8rem; --amount: 5rem; --row: 1.75rem; outline: none }

#moved > header { display: grid; grid-template-columns: minmax(0, 1fr); column-gap: 0.5rem }
hgroup, .clear { grid-area: 1 / 1 }
.clear { justify-self: end }
.segmented { grid-area: 2 / 1; justify-self: start }

/* On a wider screen, the switch comes up beside the heading, and "Clear" has a column between them. */
@media (width >= 44rem) {
  #moved > header { grid-template-columns: minmax(0, 1fr) var(--clear-width) auto }
  .beside-clear { min-height: 0; padding-right: 0 }
  .clear { grid-area: 1 / 2 }
  .segmented { grid-area: 1 / 3 }
}

.sides { display: grid; grid-template-columns: minmax(0, 2fr) minmax(19rem, 1fr); column-gap: 2.5rem }
.sides > div { display: grid; grid-row: span 3; grid-template-rows: subgrid }
.salespeople { --label: 6rem }
h3 { align-items: end; margin-bottom: 0.2rem }

ol { display: grid; align-self: start; grid-auto-rows: minmax(var(--row), 1fr); margin: 0; padding: 0; font-size: 0.8rem; line-height: 1.15 }
li, .chart-row { display: grid; grid-template-columns: var(--label) var(--amount) 1fr; align-items: center; gap: 0 }
li { margin: 0; box-shadow: 0 1px var(--secondary) }
b { text-align: right; white-space: nowrap }

.chart-row { grid-column: 1 / -1; align-self: stretch; min-height: 0; border: 0; font: inherit }
.chart-row[aria-pressed="true"] { box-shadow: inset 0 0 0 1px var(--foreground) }
button .label { text-decoration: underline dotted var(--input); text-underline-offset: 3px }

.lane { position: relative; align-self: stretch; margin-left: 0.75rem }
.bar { position: absolute; top: calc(50% - 0.5rem); height: 1rem }

/* A line runs up from where a bar begins to the bar above. For the salespeople, that marks $0. */
.joint { position: absolute; bottom: calc(50% - 0.5rem); height: calc(100% + 1rem); margin-left: -0.5px; border-left: 1px solid var(--input) }
li:first-child .joint { display: none }

/* The two figures' bars have a break in them, since they don't start at $0. */
.figure { font-weight: 700 }
.figure .bar { background: linear-gradient(110deg, var(--tone) 8px, transparent 8.5px 11.5px, var(--tone) 12px) }

.notes { display: flex; flex-wrap: wrap; gap: 0.25rem 0.75rem; margin-top: 0.5rem; font-size: 0.8rem }
.rounding { display: flex; justify-content: space-between; width: calc(var(--label) + var(--amount)) }

@media (prefers-reduced-motion: no-preference) {
  .bar, .joint { transition: left 0.3s, right 0.3s }
}

@media (width < 56rem) {
  .sides { grid-template-columns: minmax(0, 1fr) }
  .waterfall { margin-bottom: 0.75rem }

  /* This keeps room for "All other deals", so that a salesperson stays under the finger that chose them. */
  .waterfall:not(:has(.tone-other_deals)) { padding-bottom: var(--row) }
}

@media (width < 30rem) {
  #moved { --label: 6rem; --amount: 4.7rem; --row: 2.25rem }
}
