hgroup { flex: 0 1 44rem }

.odds { contain: inline-size; min-width: 9em; max-width: 26rem; font-size: 0.72rem; line-height: 1.25 }

/* The padding is for the label of a bar that's 100% long. */
.odds p { display: flex; align-items: center; gap: 0.4rem; padding-right: 6.75em; white-space: nowrap }
.odds .mark { flex: none; min-width: 1px; height: 0.5rem }

.workings :global(tr:has(.total)) { --row-background: var(--paper); font-weight: 700 }

/* The odds give way, so that both forecasts are always in view, and their heading wraps. */
@media (width > 48rem) {
  .workings :global(.odds-cell) { width: 40% }
  .workings :global(th:not(.numeric)) { white-space: normal }
}

@media (48rem < width < 60rem) {
  .workings :global(tr > :not(:first-child)) { padding-left: 0.5rem }
  .workings :global(tr > :not(:last-child)) { padding-right: 0.5rem }
}

.range { margin-top: 0.75rem }
