/* All that changes in high contrast. A chart gets the usual things by its classes: a "mark" keeps its
   color (see style.css), and a "plain" button is highlighted while it's chosen.

   This sheet comes before the others, so a rule here has to be more specific than the one that it
   overrides. */
@media (forced-colors: active) {
  /* What's chosen is in Highlight, as the look's own controls are. A bar of the flow chart has to
     keep its color, so its label is highlighted in its place. */
  .plain[aria-pressed="true"]:not(.node),
  .node[aria-pressed="true"] .tag > *,
  #deals [aria-current="page"] {
    forced-color-adjust: none;
    background: Highlight;
    box-shadow: none;
    color: HighlightText;
  }

  /* The usual colors of these are too pale against white. */
  :root .tone-pushed { --tone: light-dark(#b8720a, #efae45) }
  :root .tone-grew { --tone: light-dark(#6b8a1c, #b1cf5e) }

  /* The browser would fill the slider to the left of each thumb, as if those weeks were chosen. */
  .timeline input { appearance: none; forced-color-adjust: none }

  /* The flow chart's labels lie over the ribbons, so each has its own background. */
  .node .tag { color: CanvasText }
  .tag > * { background: Canvas }
  .sources .tag > * { justify-self: end }
  .sinks .tag > * { justify-self: start }
  .flow-chart .node:focus-visible { outline-color: CanvasText }
  .flow-chart .node[aria-pressed="true"] { box-shadow: 0 0 0 1px Canvas, 0 0 0 4px Highlight }
  .flow-chart .caption { outline: 1px solid }

  /* A ribbon's outline takes no clicks, or a second one could land on it and not where the first did. */
  .ribbon { stroke: var(--tone); pointer-events: fill }
  .flow-chart .ribbon[aria-pressed="true"] { stroke: Highlight; stroke-width: 4px }
  .flow-chart .ribbon:focus-visible { stroke: CanvasText }

  /* No bar is dimmed, and a chosen row's bar is set off from the Highlight around it. */
  .breakdown .has-choice [aria-pressed="false"] .track { opacity: 1 }
  .breakdown .track { background: Canvas; outline: 1px solid Canvas }
  .breakdown .chart-row { border-color: Canvas }
  .breakdown .count { color: inherit }
  #moved [aria-pressed="true"] .bar { outline: 2px solid Canvas }

  /* A chosen finding is all in Highlight's colors. */
  .findings [aria-pressed="true"] { border-color: Highlight }
  .findings [aria-pressed="true"] :is(b, u) { color: inherit }

  /* The browser draws its own arrow in "Sort by", so the look's needs no room. */
  #deals .table-order select { padding-right: 0.25rem }

  /* The forecast chart's shading is faint or gone, so lines mark the band and the chosen Fridays. */
  #forecast .band { stroke: var(--tone); stroke-dasharray: 1 2; vector-effect: non-scaling-stroke }
  #forecast .band::before { outline: 1px dotted var(--tone) }
  #forecast .span { border-inline: 2px solid Highlight }
  #forecast .dashed::before { border-color: CanvasText }
  #forecast .week .mark { border-color: Canvas }
}
