li { display: grid; grid-template-columns: auto 3.6rem minmax(0, 1fr) 3rem; align-items: center; gap: .5rem; margin: 0 }
.track { height: .8rem; border-radius: .4rem; outline: 1.5px dashed var(--thread); outline-offset: -1px }
.track > span { position: relative; display: block; height: 100%; border-radius: inherit }
.tally { display: flex; justify-content: space-between; margin: .6rem 0 0 }

@media (prefers-reduced-motion: no-preference) {
  .track > span { transition: width .4s }
}
