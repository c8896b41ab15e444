.row-link { font-weight: 600; text-decoration: underline dotted var(--input); text-underline-offset: 3px; text-align: left; white-space: normal }
.paging { margin-top: 0.75rem }

/* A narrower screen does without some columns, so that no amount is cut off. A column's class is on
   each of its cells, and on the button in its heading. */
@media (width < 80rem) {
  #deals :global(:is(td.desktop-up, th:has(.desktop-up))) { display: none }
}

@media (width < 64rem) {
  #deals :global(:is(td.laptop-up, th:has(.laptop-up))) { display: none }
}

@media (40rem <= width < 64rem) {
  #deals :global(:is(td.not-on-tablet, th:has(.not-on-tablet))) { display: none }
}

/* On a small phone, "Sort by" goes above its list, which needs the whole width. */
#deals :global(.table-order) { flex-wrap: wrap }
#deals :global(.table-order select) { flex: auto; width: auto }

/* Names wrap before an amount is cut off. */
#deals :global(td.name) { white-space: normal }

/* The cells are closer together until there's room for every column, which by touch is larger. */
@media (48rem < width < 86rem), (48rem < width < 92rem) and (any-pointer: coarse) {
  #deals :global(tr > :not(:first-child)) { padding-left: 0.3rem }
  #deals :global(tr > :not(:last-child)) { padding-right: 0.3rem }
}
