.stage { display: block; width: 100%; user-select: none }
.hand { translate: 52px -112px; rotate: 8deg }
.hand.is-giving { translate: 84px -104px; rotate: 2deg }
.member.is-giving { rotate: 7deg; translate: 8px 0 }

.thought path { fill: #fffdf7; stroke: var(--ink); stroke-width: 2.5; stroke-linejoin: round }
.thought text { fill: var(--ink); font-size: 16px; text-anchor: middle }
.thought .decision { font: 700 17px var(--font-heading) }

@media (width < 40rem) {
  .thought { scale: 1.22 }
}

@media (prefers-reduced-motion: no-preference) {
  .family { transition: translate .8s ease-in-out }
  .hand, .member { transition: translate .35s, rotate .35s }
  .member { animation: tumble-in .9s cubic-bezier(.4, 0, .5, 1.15) }
  .gift { animation: toss .55s ease-out }
  .thought { animation: pop .3s cubic-bezier(.3, 1.5, .6, 1) }
}

@keyframes tumble-in { from { translate: 0 -800px; rotate: -50deg } }
@keyframes toss { from { translate: -80px 10px; rotate: -90deg; scale: .4 } 50% { translate: -36px -34px } }
@keyframes pop { from { scale: 0 } }
