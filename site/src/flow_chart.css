.ends {
  display: flex;
  justify-content: space-between;
  color: var(--muted-foreground);
  font-size: 0.7rem;
  font-weight: 600;
  letter-spacing: 0.06em;
  text-transform: uppercase;
}

.flow-chart { display: flex; flex: 1; min-height: 26rem; padding: 0 11.25rem 0 4.75rem }
svg { flex: 3; width: 0; height: auto; overflow: visible; contain: size }
.into-details { flex: 2 }

.column { position: relative; width: 12px }

.node {
  position: absolute;
  width: 100%;
  min-height: 1px;
  padding: 0;
  border: 0;
  border-radius: 0;
  background: var(--tone);
}

.tag {
  position: absolute;
  top: 50%;
  left: 100%;
  display: grid;
  padding: 0 0.45rem;
  translate: 0 -50%;
  color: var(--foreground);
  font-size: 0.8rem;
  line-height: 1.15;
  text-align: left;
  white-space: nowrap;
}

.sources .tag { left: auto; right: 100%; text-align: right }
.details .tag { display: flex; justify-content: space-between; width: 11.25rem; padding-right: 0 }

.ribbon { fill: var(--tone); fill-opacity: 0.4 }

.bridge {
  display: flex;
  flex-wrap: wrap;
  justify-content: space-between;
  gap: 0.5rem 0.75rem;
  margin: 0.5rem 0 0;
  padding: 0.75rem 0 0;
  border-top: 1px solid var(--border);
}

.bridge li { display: grid; margin: 0; line-height: 1.3; text-align: right }
.bridge span { color: var(--muted-foreground); font-size: 0.75rem }

@media (prefers-reduced-motion: no-preference) {
  .node { transition: top 0.3s, height 0.3s }
  path { transition: d 0.3s, fill-opacity 0.15s }
}

@media (width < 44rem) {
  .flow-chart { padding: 0 5.5rem 0 4.25rem }
  .into-details, .details { display: none }
  .bridge { display: grid; grid-template-columns: repeat(3, auto) }
}
