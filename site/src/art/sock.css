/* Hiding this with `display: none` would switch off its clip path and its pattern. */
.definitions { position: absolute; width: 0; height: 0 }

.portrait { flex: none; width: 1.4rem; height: 1.75rem }
.sock, .portrait { stroke-linecap: round; stroke-linejoin: round }
.stitch { fill: none; stroke: #3b2b3526; stroke-width: 1.2 }
.shadow { fill: #3b2b3530 }
.edge { stroke: var(--ink); stroke-width: 3.5 }
.ribs { stroke-width: 3 }
.thread { fill: none; stroke: #8d3a35; stroke-width: 1.8; stroke-dasharray: 5 4 }
.arm { fill: none; stroke: var(--ink); stroke-width: 6; transform-box: fill-box; transition: rotate .3s }
.arm.back { transform-origin: top right }
.arm.front { transform-origin: top left }
.is-happy .arm.back { rotate: 70deg }
.is-happy .arm.front { rotate: -60deg }

.line { fill: none; stroke: var(--ink); stroke-width: 4.5 }
.open { fill: #7c2639; stroke: var(--ink); stroke-width: 3.5 }
.cheek { fill: #ff9fb0b0 }
.eye { fill: #fffdf7; stroke: var(--ink); stroke-width: 3 }
.pupil { fill: var(--ink) }
.button-holes { stroke: #fffdf7; stroke-width: 2.8 }

.noise, .rumble text { fill: var(--wall-ink, var(--ink)); font: italic 700 24px var(--font-heading) }
.shiver { fill: none; stroke: var(--wall-ink, var(--ink)); stroke-width: 3.5 }
.sparkle { fill: #ffd34d; stroke: var(--ink); stroke-width: 2 }
.tear { fill: #9adcff; stroke: #2f76a8; stroke-width: 2 }
.rumble ellipse { fill: #fffdf7; stroke: var(--ink); stroke-width: 2.5; stroke-dasharray: 5 5 }
.rumble path { fill: none; stroke: #c2410c; stroke-width: 4 }

@media (prefers-reduced-motion: no-preference) {
  .figure { animation: breathe 1.8s ease-in-out infinite alternate }
  .is-crying .figure { animation-duration: .3s }
  .is-fidgeting .figure { animation: sway .17s ease-in-out infinite alternate }
  .is-humming .figure { animation: sway 1.3s ease-in-out infinite alternate }
  .is-happy .figure { animation: hop .24s ease-out 4 alternate }
  .yawn { transform-origin: 26px -133px; animation: yawn 1.3s ease-in-out infinite alternate }
  .rumble { animation: rumble .09s infinite alternate }
  .tear { animation: fall .9s ease-in infinite }
  .tear.later { animation-delay: -.45s }
  .drift { animation: hop 1.4s ease-in-out infinite alternate }
}

@keyframes breathe { to { scale: 1.015 .975 } }
@keyframes sway { from { rotate: -2.5deg } to { rotate: 2.5deg } }
@keyframes hop { to { translate: 0 -12px } }
@keyframes yawn { to { scale: .7 .45 } }
@keyframes rumble { to { translate: 2px 0 } }
@keyframes fall { to { translate: 0 70px; opacity: 0 } }
