.tree { container-type: inline-size }

/* The padding leaves room for the zoom buttons. The height keeps them clear of a habit that's in the
   middle of the frame, which at full zoom is 41cqw high. */
.mobile {
  display: block; width: 100%; min-height: max(300px, 41cqw + 5.2rem); padding-bottom: 2.6rem;
  background: var(--paper); text-anchor: middle;
}
.thread { fill: none; stroke: #bfa98a; stroke-width: 2; stroke-linecap: round }
.tag { fill: #fff; stroke: var(--ink); stroke-width: 1.5 }
.question { fill: var(--ink); font-size: 14px; font-weight: 700 }
.answer, .count { fill: #6f5e55; font-size: 12px }
.charm { cursor: pointer }
.charm:hover circle { stroke-width: 4 }
.charm circle { fill: var(--met-tint); stroke: var(--met); stroke-width: 2 }
.charm.is-shaky circle { fill: var(--missed-tint); stroke: var(--missed); stroke-dasharray: 6 3.2 }

.is-lit .thread { stroke: #e09a12; stroke-width: 4.5 }
.is-lit .tag { fill: #ffe08a }
.is-lit .charm circle { filter: drop-shadow(0 0 5px #ffb81f) }

/* The tree doesn't glide for the keyboard, so that a habit is measured where it will stay. */
:global(.zoomable-picture:has(.charm:focus-visible)) { transition: none }

@media (prefers-reduced-motion: no-preference) {
  .charm { transform-origin: 0 -24px; animation: dangle 1.6s ease-out }
}

@keyframes dangle { from { rotate: 30deg } 30% { rotate: -18deg } 65% { rotate: 8deg } }
