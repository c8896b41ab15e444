.legend { display: flex; flex-wrap: wrap; gap: 0 1rem; margin: 0.25rem 0 0; padding: 0; list-style: none }
.legend li { margin: 0; font-size: 0.8rem }
.dashed::before { width: 1.3em; height: 0.45em; border-top: 2px dashed var(--muted-foreground); background: none }
.band { --pale: color-mix(in srgb, var(--tone) 14%, transparent); fill: var(--pale) }
.band::before { width: 1.3em; background: var(--pale) }

.plot {
  position: relative;
  flex: 1;
  min-height: 17rem;
  margin: 0.5rem 1.1rem 1.6rem 2.4rem;
  color: var(--muted-foreground);
  font-size: 0.72rem;
  white-space: nowrap;
}

.plot > *, .plot span { position: absolute }
.span { top: 0; bottom: 0; min-width: 2px; background: var(--paper) }
.level { width: 100%; border-top: 1px solid var(--border) }
.level span { right: 100%; padding-right: 0.6rem; translate: 0 -50% }
.target { width: 100%; border-top: 2px dashed var(--muted-foreground) }
.day { top: 100%; padding-top: 0.45rem; translate: -50% }

svg { width: 100%; height: 100%; overflow: visible }
polyline { fill: none; stroke: var(--tone); stroke-width: 2.5px; vector-effect: non-scaling-stroke }

.week { width: calc(100% / 13); height: 100%; border-radius: 4px; translate: -50% }
.week:hover { background: linear-gradient(var(--input), var(--input)) center / 1px 100% no-repeat }

.week .mark {
  left: 50%;
  width: 11px;
  height: 11px;
  border: 2px solid var(--card);
  border-radius: 50%;
  translate: -50% -50%;
}

@media (width < 28rem) {
  .day.minor { display: none }
}
