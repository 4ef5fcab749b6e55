.room { --wall: #fbe9cf; --floor: #d9a877; --skirting: #fff8ea; --rug: #bcd3c1 }
.room.is-dark { --wall: #6d679c; --floor: #6b536b; --skirting: #8d87b5; --rug: #62789a; --wall-ink: #fff8ea }
.wall, .floor, .skirting, .rug, .sky { transition: fill .7s }
.wall { fill: var(--wall) }
.wallpaper { stroke: #ffffff; stroke-opacity: .28; stroke-width: 300; stroke-dasharray: 26 }
.is-dark .wallpaper { stroke-opacity: .05 }
.floor { fill: var(--floor) }
.skirting { fill: var(--skirting) }
.rug { fill: var(--rug) }
.rug-stitch { fill: none; stroke: #ffffff90; stroke-width: 2; stroke-dasharray: 9 7 }

.washing { stroke-linecap: round; stroke-linejoin: round; opacity: .85 }
.is-dark .washing { opacity: .4 }
.cord { fill: none; stroke: #a98563; stroke-width: 2 }
.pegs { stroke: #a98563; stroke-width: 4 }

.window { stroke-linecap: round; stroke-linejoin: round }
.sky { fill: #aee0f7 }
.window.is-stormy .sky { fill: #b4c4d0 }
.window.is-dark .sky { fill: #232450 }
.sun { fill: #ffd34d; stroke: #ffe9a380; stroke-width: 12 }
.moon { fill: #fff3c4 }
.stars { stroke: #fff3c4; stroke-width: 4 }
.cloud { fill: #687388 }
.rain { stroke: #5b9bd8; stroke-width: 3; stroke-dasharray: 9 11 }
.bolt { fill: #ffd34d }
.frame, .bars { fill: none; stroke: #fffaf0; stroke-width: 8 }
.bars { stroke-width: 4 }
.sill { fill: #c8935f }

.fur { fill: #e8964a; stroke: var(--ink); stroke-width: 2.5 }
.tail { fill: none; stroke: #d17c30; stroke-width: 10; transform-origin: 20px -6px }
.bib { fill: #fff3df }
.cat-eyes { fill: #e9ffb8; stroke: var(--ink); stroke-width: 1.5 }
.slits { stroke: var(--ink); stroke-width: 3 }
.whiskers { stroke: var(--ink); stroke-width: 1.5 }

@media (prefers-reduced-motion: no-preference) {
  .rain { animation: rain .4s linear infinite }
  .tail { animation: swish 1.6s ease-in-out infinite alternate }
}

@keyframes rain { to { stroke-dashoffset: -20 } }
@keyframes swish { to { rotate: 22deg } }
