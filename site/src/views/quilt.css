li { display: grid; grid-template-columns: 7.4rem repeat(6, minmax(0, 1fr)) 1.8rem; align-items: center; gap: 4px; margin: 0 }
.pair { font-size: .87rem; line-height: 1.2 }
.pair > * { white-space: nowrap }

.square { display: block; height: 2.15rem; min-height: 0; padding: 0; border-radius: .4rem; --prop-size: 1.5rem }
button.square:hover { filter: brightness(.93); cursor: pointer }
.is-blank { border: 1.5px dashed var(--thread) }
.is-now { border-color: #d6930f; background: var(--highlight) }
.cloth {
  position: relative; display: grid; place-items: center; height: 100%; border-radius: inherit;
  background: #c9e7c3; outline: 1.5px dashed #fff; outline-offset: -3px;
}
.cloth.is-missed { background: #f9c6bb }
.cross {
  position: absolute; z-index: 1; top: -3px; right: -3px; display: grid; padding: 1px; border-radius: 50%;
  background: var(--missed); color: #fff;
}
.cross :global(svg) { width: 12px; height: 12px; stroke-width: 3.5 }
