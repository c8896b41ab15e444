@import "stet/look";
@import "./high_contrast.css";

@palette { color: #33475e; gray: warm }

:root {
  --font-heading: "Iowan Old Style", Charter, Georgia, "Liberation Serif", serif;
  --gutter: max(clamp(0.75rem, 2.5vw, 2rem), (100% - 88rem) / 2);
  --background: var(--card);
  --paper: light-dark(#f6f3ed, #131211);
  --tone: light-dark(#566475, #9aa7b6);
}

/* Each of these classes sets the color that the marks inside it are drawn in. */
.tone-won { --tone: light-dark(#14866d, #3dbf9f) }
.tone-open, .tone-changed_stage { --tone: light-dark(#3b7cc4, #6aa8ea) }
.tone-pushed { --tone: light-dark(#d98a12, #efae45) }
.tone-lost { --tone: light-dark(#c9453b, #ee756b) }
.tone-shrank { --tone: light-dark(#8c7a6b, #b3a293) }
.tone-grew { --tone: light-dark(#86a632, #b1cf5e) }
.tone-team { --tone: light-dark(#8a4fc7, #bb90ec) }
.tone-history, .tone-close_rates, .tone-latecomers { --tone: light-dark(#1f2a37, #e8e4dc) }

/* A mark is a chart's bar or dot. High contrast takes backgrounds away, but a mark keeps its own, and
   so does a swatch. */
.mark, .keyed::before { background: var(--tone); forced-color-adjust: none }

html, body { background: var(--paper) }
html { scroll-padding-top: 4.5rem }
body { margin: 0; font-variant-numeric: tabular-nums }
h1, h2, h3, p { margin: 0 }
h2 { font-family: var(--font-heading); font-size: 1.3rem }
hgroup p { color: var(--muted-foreground) }

main, .below-bars { display: grid; grid-template-columns: minmax(0, 1fr); gap: 1.25rem }
main { padding: 1.25rem var(--gutter) 2rem }

/* A choice shortens the list. With a window's height left to scroll, that can't move a bar that's in view. */
.below-bars { align-content: start; min-height: 100vh }
.below-bars > footer { color: var(--muted-foreground); font-size: 0.8rem; text-align: center }

.masthead {
  display: flex;
  flex-wrap: wrap;
  align-items: center;
  justify-content: space-between;
  gap: 0.5rem 1rem;
  padding: 0.7rem var(--gutter) 0.2rem;
  background: var(--card);
}

.masthead h1 { font-size: 1.4rem }
.masthead nav { margin-left: auto }
.masthead a { margin-right: 1rem; color: var(--muted-foreground) }

/* On a small phone, a switch fills its row, and its buttons share what room there is. */
@media (width < 26rem) {
  .segmented { width: 100% }
  .segmented button { flex: auto; padding-inline: 0.2rem; white-space: normal }
}

/* A large panel, with a smaller one beside it where there's room. */
.pair { display: grid; grid-template-columns: minmax(0, 1fr); gap: 1.25rem }

@media (width >= 68rem) {
  .pair { grid-template-columns: minmax(0, 1fr) 25rem }
}

/* A tooltip can lie over something else that can be chosen, and mustn't take its clicks. */
.tip { pointer-events: none }

.panel {
  display: flex;
  flex-direction: column;
  min-width: 0;
  padding: 1rem clamp(0.75rem, 2vw, 1.25rem);
  border: 1px solid var(--border);
  border-radius: 10px;
  background: var(--card);
}

.panel > header {
  display: flex;
  flex-wrap: wrap;
  align-items: start;
  justify-content: space-between;
  gap: 0.5rem 1rem;
  margin-bottom: 0.75rem;
}

/* A heading keeps room for "Clear" even while that's hidden. The button is larger by touch. */
.beside-clear { align-content: center; min-height: var(--clear-height); padding-right: var(--clear-width) }
.panel { --clear-width: 5.25rem; --clear-height: 1.625rem }

@media (any-pointer: coarse) {
  .panel { --clear-width: 5.75rem; --clear-height: 2.25rem }
}

/* The small capitals over a chart. */
.chart-title {
  color: var(--muted-foreground);
  font-size: 0.7rem;
  font-weight: 600;
  letter-spacing: 0.06em;
  line-height: 1.5;
  text-transform: uppercase;
}

/* A chart's row that can be chosen. Its shading reaches a little beyond the chart on each side. */
.chart-row {
  display: grid;
  align-items: center;
  width: calc(100% + 0.8rem);
  margin: 0 -0.4rem;
  padding: 0 0.4rem;
  border-radius: 5px;
  text-align: left;
}

.chart-row:hover { background: var(--secondary) }
.chart-row[aria-pressed="true"] { background: var(--accent); font-weight: 700 }

/* Its children lie over each other, so it's as large as the largest, even if that's unseen. */
.layers { display: grid }
.layers > * { grid-area: 1 / 1 }
.unseen { visibility: hidden }

/* A label that begins with a swatch of its color. */
.keyed::before {
  content: "";
  display: inline-block;
  width: 0.65em;
  height: 0.65em;
  margin-right: 0.45em;
  border-radius: 2px;
}
