.breakdown { outline: none }
.breakdown > header { position: relative; display: grid; grid-template-columns: minmax(0, 1fr) }
.clear { position: absolute; top: 0; right: 0 }

.charts {
  display: grid;
  flex: 1;
  grid-template-columns: repeat(auto-fit, minmax(min(18rem, 100%), 1fr));
  align-content: space-between;
  gap: 0.75rem 2rem;
}

.titles { display: flex; justify-content: space-between; margin-bottom: 0.2rem }

.chart-row {
  grid-template-columns: 6rem 1fr 3.4rem 1.6rem;
  gap: 0.4rem;
  min-height: 1.7rem;
  font-size: 0.8rem;
  white-space: nowrap;
}

.has-choice [aria-pressed="false"] .track { opacity: 0.3 }

.track { display: flex; height: 0.85rem }
b, .count { text-align: right }
.count { color: var(--muted-foreground) }

@media (44rem <= width < 68rem) {
  .owners { grid-row: span 2 }
}

@media (prefers-reduced-motion: no-preference) {
  .mark { transition: width 0.3s }
}
