.goal { margin: -.4rem 0 .6rem; color: var(--muted-foreground); font-size: .9rem }
ul { display: grid; gap: 4px; margin: 0; padding: 0; list-style: none }
li { display: grid; grid-template-columns: auto 3.6rem minmax(0, 1fr) 3rem; align-items: center; gap: .5rem; margin: 0 }
.score { font-weight: 700; font-variant-numeric: tabular-nums; text-align: end }
.track { height: .8rem; border-radius: .4rem; outline: 1.5px dashed var(--thread); outline-offset: -1px }
.track > span { position: relative; display: block; height: 100%; border-radius: inherit }
.tally { display: flex; justify-content: space-between; margin: .6rem 0 0 }

@media (prefers-reduced-motion: no-preference) {
  .track > span { transition: width .4s }
}

@media (width < 22.5rem) {
  li { grid-template-columns: auto minmax(0, 1fr) auto; gap: 0 .4rem }
  .track { grid-area: 2 / 1 / auto / -1 }
}
