.deed { display: flex; align-items: center; gap: .5rem; --prop-size: 1.4rem }
.actions { display: inline-flex; gap: .4rem }

/* Each label goes above its value, which has no room beside it. */
@media (width < 22.5rem) {
  :global(.table-footer), :global(.table-page-size) { flex-wrap: wrap; flex-shrink: 1; min-width: 0 }
  :global(.memories td) { padding-inline-start: 0 }
  :global(.memories td::before) { position: static; display: block; float: none; width: auto; margin: 0 }
}
