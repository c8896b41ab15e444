.row-link { font-weight: 600; text-decoration: underline dotted var(--input); text-underline-offset: 3px; text-align: left; white-space: normal }
.paging { margin-top: 0.75rem }

/* A small screen has no room for where a deal came from or its stage, unless the sizes are cut off. */
@media (width < 80rem) {
  #deals :global(tr > :is(:nth-child(3), :nth-child(4))) { display: none }
}

@media (40rem <= width < 64rem) {
  #deals :global(tr > :is(:nth-child(6), :nth-child(7))) { display: none }
}

/* On a small phone, "Sort by" goes above its list, which needs the whole width. */
#deals :global(.table-order) { flex-wrap: wrap }
#deals :global(.table-order select) { flex: auto; width: auto }

/* Names wrap before an amount is cut off. */
#deals :global(tbody tr > :nth-child(-n + 2)) { white-space: normal }

/* The cells are closer together until there's room for every column, which by touch is larger. */
@media (48rem < width < 86rem), (48rem < width < 92rem) and (any-pointer: coarse) {
  #deals :global(tr > :not(:first-child)) { padding-left: 0.3rem }
  #deals :global(tr > :not(:last-child)) { padding-right: 0.3rem }
}

@media (forced-colors: active) {
  #deals :global([aria-current="page"]) { forced-color-adjust: none; background: Highlight; color: HighlightText }

  /* The browser draws its own arrow here, so the look's needs no room. */
  #deals :global(.table-order select) { padding-right: 0.25rem }
}
