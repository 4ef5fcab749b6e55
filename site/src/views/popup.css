.popup { width: 62rem; max-width: calc(100vw - 1rem); background: var(--paper) }
.popup.is-narrow { width: 32rem }
header { display: flex; flex-wrap: nowrap; align-items: center; justify-content: space-between; gap: 1rem }
h2 { margin: 0; font: 700 1.35rem var(--font-heading) }
