.spare { stroke: #fffdf7; stroke-width: 1.8; stroke-linecap: round }

@media (prefers-reduced-motion: no-preference) {
  .spare { animation: shower 3s linear infinite }
}

@keyframes shower {
  from { translate: 0 -90px; opacity: 0 }
  20%, 80% { opacity: 1 }
  to { translate: 0 70px; rotate: 300deg; opacity: 0 }
}
