.popup { width: 62rem; max-width: calc(100vw - 1rem); background: var(--paper) }
.popup.is-narrow { width: 32rem }
header { display: flex; flex-wrap: nowrap; align-items: center; justify-content: space-between; gap: 1rem }
h2 { margin: 0; font: 700 1.35rem var(--font-heading) }

@media (width < 22.5rem) {
  .popup { padding-inline: .8rem }
  header { gap: .25rem }
  header button { margin-inline: 0 }
  h2 { font-size: 1rem; overflow-wrap: anywhere }
}
