small { margin-left: .4rem; color: var(--muted-foreground); font: .87rem var(--font-sans); letter-spacing: 0 }
dl {
  display: grid; grid-template-columns: repeat(auto-fit, minmax(4.3rem, 1fr)); gap: .8rem .3rem;
  margin: 0; font-size: .85rem; text-align: center;
}
dl > div { display: grid; grid-template: 1fr 3.1rem / 1fr; justify-items: center; gap: .2rem }
dt { align-self: center; max-width: 5.8rem; color: var(--ink); line-height: 1.2; text-wrap: balance }
dd { display: grid; place-items: center; margin: 0; font-weight: 700 }
.unknown {
  align-self: center; width: 2.3rem; height: 2.3rem; border: 1.5px dashed var(--thread); border-radius: 50%;
  color: var(--muted-foreground);
}

@media (width < 40rem) {
  small { display: block; margin: 0 }
}
