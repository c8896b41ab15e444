#moved { --label: 8rem; --amount: 5rem; --row: 1.75rem; outline: none }

/* "Clear" has its room even while it's hidden, so that nothing moves when it appears. */
#moved > header { display: grid; grid-template-columns: minmax(0, 1fr) var(--clear-width) auto; column-gap: 0.5rem }
.clear { grid-area: 1 / 2; justify-self: end }
.segmented { grid-area: 1 / 3 }

.sides { display: grid; grid-template-columns: minmax(0, 2fr) minmax(19rem, 1fr); column-gap: 2.5rem }
.sides > div { display: grid; grid-row: span 3; grid-template-rows: subgrid }
.salespeople { --label: 6rem }

h3 {
  align-items: end;
  margin-bottom: 0.2rem;
  color: var(--muted-foreground);
  font-size: 0.7rem;
  font-weight: 600;
  letter-spacing: 0.06em;
  line-height: 1.5;
  text-transform: uppercase;
}

ol { display: grid; align-self: start; grid-auto-rows: minmax(var(--row), 1fr); margin: 0; padding: 0; font-size: 0.8rem; line-height: 1.15 }
li, li button { display: grid; grid-template-columns: var(--label) var(--amount) 1fr; align-items: center; gap: 0 }
li { margin: 0; box-shadow: 0 1px var(--secondary) }
b { text-align: right; white-space: nowrap }

li button {
  grid-column: 1 / -1;
  align-self: stretch;
  width: calc(100% + 0.8rem);
  min-height: 0;
  margin: 0 -0.4rem;
  padding: 0 0.4rem;
  border: 0;
  border-radius: 5px;
  font: inherit;
  text-align: left;
}

li button:hover { background: var(--secondary) }
li button[aria-pressed="true"] { background: var(--accent); box-shadow: inset 0 0 0 1px var(--foreground); font-weight: 700 }
button .label { text-decoration: underline dotted var(--input); text-underline-offset: 3px }

.lane { position: relative; align-self: stretch; margin-left: 0.75rem }
.bar { position: absolute; top: calc(50% - 0.5rem); height: 1rem; background: var(--tone) }

/* A line runs up from where a bar begins to the bar above. For the salespeople, that marks $0. */
.joint { position: absolute; bottom: calc(50% - 0.5rem); height: calc(100% + 1rem); margin-left: -0.5px; border-left: 1px solid var(--input) }
li:first-child .joint { display: none }

/* The two figures' bars have a break in them, since they don't start at $0. */
.figure { font-weight: 700 }
.figure .bar { background: linear-gradient(110deg, var(--tone) 8px, transparent 8.5px 11.5px, var(--tone) 12px) }

.notes { display: flex; flex-wrap: wrap; gap: 0.25rem 0.75rem; margin-top: 0.5rem; font-size: 0.8rem }
.rounding { display: flex; justify-content: space-between; width: calc(var(--label) + var(--amount)) }

@media (prefers-reduced-motion: no-preference) {
  .bar, .joint { transition: left 0.3s, right 0.3s }
}

@media (width < 56rem) {
  .sides { grid-template-columns: minmax(0, 1fr) }
  .waterfall { margin-bottom: 0.75rem }

  /* This keeps room for "All other deals", so that a salesperson stays under the finger that chose them. */
  .waterfall:not(:has(.tone-other_deals)) { padding-bottom: var(--row) }
}

@media (width < 44rem) {
  #moved > header { grid-template-columns: minmax(0, 1fr) }
  hgroup, .clear { grid-area: 1 / 1 }
  h2 { align-content: center; min-height: var(--clear-height); padding-right: var(--clear-width) }
  .segmented { grid-area: 2 / 1; justify-self: start }
}

@media (width < 30rem) {
  #moved { --label: 6rem; --amount: 4.7rem; --row: 2.25rem }
}

@media (forced-colors: active) {
  li button[aria-pressed="true"] {
    forced-color-adjust: none;
    background: Highlight;
    box-shadow: none;
    color: HighlightText;
  }

  .bar { forced-color-adjust: none }
  [aria-pressed="true"] .bar { outline: 2px solid Canvas }
}
