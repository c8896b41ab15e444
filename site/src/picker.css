.picker {
  position: sticky;
  top: 0;
  z-index: 5;
  display: flex;
  align-items: center;
  gap: 0.25rem 1.75rem;
  padding: 0.5rem var(--gutter);
  border-bottom: 1px solid var(--border);
  background: var(--card);
}

label { display: flex; align-items: center; gap: 0.5rem; color: var(--muted-foreground) }
select { width: auto; min-width: 6.25rem; color: var(--foreground); font-weight: 600 }
.timeline { flex: 1; min-width: 0 }

/* Each date has no width of its own, so that it's centered on the point that a thumb stops at. */
ol { display: flex; justify-content: space-between; margin: 0 16px; padding: 0; list-style: none }
li { display: flex; justify-content: center; width: 0; margin: 0; color: var(--muted-foreground) }
li span { font-size: 0.72rem; white-space: nowrap }
li.chosen { color: var(--foreground); font-weight: 700 }

@media (width < 60rem) {
  .picker { position: static; flex-wrap: wrap; justify-content: space-between }
  .timeline { order: 1; flex-basis: 100% }
  ol { display: none }
}
