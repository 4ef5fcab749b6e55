.snapshot { display: block; width: 100%; border-radius: .3rem }
.snapshot :global(*) { animation-play-state: paused !important }
.snapshot.is-dark { --wall-ink: #fff8ea }
.wall { fill: #fbe9cf }
.floor { fill: #d9a877 }
.is-dark .wall { fill: #6d679c }
.is-dark .floor { fill: #6b536b }
