.ends { display: flex; justify-content: space-between; line-height: inherit }
.flow-chart { display: flex; flex: 1; min-height: 26rem; padding: 0 11.25rem 0 4.75rem }
.ribbons { position: relative; flex: 3 }
svg { position: absolute; width: 100%; height: 100% }
.into-details { flex: 2 }

.column { position: relative; z-index: 1; width: 12px }

.node {
  position: absolute;
  width: 100%;
  min-height: 1px;
  padding: 0;
  border: 0;
  border-radius: 0;
}

.tag {
  position: absolute;
  top: 50%;
  left: 100%;
  display: grid;
  padding: 0 0.45rem;
  translate: 0 -50%;
  color: var(--foreground);
  font-size: 0.8rem;
  line-height: 1.15;
  text-align: left;
  white-space: nowrap;
}

.sources .tag { left: auto; right: 100%; text-align: right }
.details .tag { display: flex; justify-content: space-between; width: 11.25rem; padding-right: 0 }

.node:hover .tag span, .node[aria-pressed="true"] .tag span { text-decoration: underline }
.node[aria-pressed="true"] { box-shadow: 0 0 0 2px var(--foreground); font-weight: 700 }

path { fill: var(--tone); vector-effect: non-scaling-stroke }
.ribbon { fill-opacity: 0.12; outline: none; cursor: pointer }
.ribbon:focus-visible { stroke: var(--foreground); stroke-width: 2px }
.pointed .ribbon { fill-opacity: 0.45 }
.margin { fill: none; stroke: transparent; stroke-width: 10px; cursor: pointer }

.caption {
  position: absolute;
  top: var(--ribbon-middle);
  left: 50%;
  z-index: 2;
  padding: 0.2rem 0.55rem;
  border-radius: 6px;
  translate: -50% -115%;
  background: var(--foreground);
  color: var(--background);
  font-size: 0.8rem;
  white-space: nowrap;
  pointer-events: none;
}

/* A tap leaves the caption showing, and a narrow chart has no room for it, so it goes underneath. */
@media (any-pointer: coarse), (width < 44rem) {
  .flow-chart { position: relative; margin-bottom: 2.25rem }
  .ribbons { position: static }
  svg { position: static; display: block; contain: size }

  .caption {
    top: calc(100% + 0.25rem);
    width: max-content;
    max-width: 100%;
    translate: -50%;
    line-height: 1.2;
    text-align: center;
    white-space: normal;
  }
}

/* The outline keeps the thinnest ribbon in sight. */
.lit { fill-opacity: 0.34; stroke: var(--tone); stroke-opacity: 0.4; stroke-width: 0.5px; pointer-events: none }
.filtered .lit { fill-opacity: 0.62 }

.bridge {
  display: flex;
  flex-wrap: wrap;
  justify-content: space-between;
  gap: 0.5rem 0.75rem;
  margin: 0.5rem 0 0;
  padding: 0.75rem 0 0;
  border-top: 1px solid var(--border);
}

.bridge li { display: grid; margin: 0; line-height: 1.3; text-align: right }
.bridge span { color: var(--muted-foreground); font-size: 0.75rem }
.left-out { margin-top: 0.75rem; font-size: 0.8rem }

@media (prefers-reduced-motion: no-preference) {
  .node { transition: top 0.3s, height 0.3s }
  path { transition: d 0.3s, fill-opacity 0.15s }
}

@media (width < 44rem) {
  .flow-chart { padding: 0 5.5rem 0 4.25rem }
  .into-details, .details { display: none }
  .bridge { display: grid; grid-template-columns: repeat(3, auto) }
}
