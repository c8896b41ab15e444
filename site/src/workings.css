hgroup { flex: 0 1 44rem }

.odds { max-width: 26rem; font-size: 0.72rem; line-height: 1.25 }
.odds p { display: flex; align-items: center; gap: 0.4rem; padding-right: 3.5rem; white-space: nowrap }
.odds span { flex: none; min-width: 1px; height: 0.5rem; background: var(--tone) }

.workings :global(tr:has(.total)) { --row-background: var(--paper); font-weight: 700 }

/* The odds give way, so that both forecasts are always in view. */
@media (width > 48rem) {
  .workings :global(tr > :nth-child(3)) { width: 40%; white-space: normal }
}

@media (48rem < width < 60rem) {
  .workings :global(tr > :nth-child(3)) { padding-left: 0.75rem }
}

.range { margin-top: 0.75rem }
