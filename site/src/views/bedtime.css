.choices { display: flex; flex-wrap: wrap; align-items: center; gap: .5rem 1rem }
.signal { text-transform: capitalize }
.suggestions { gap: .35rem; font-size: .9rem }
.suggestions strong { margin-right: .3rem }
.suggestions button { border-color: transparent; border-radius: 1rem; background: var(--missed-tint) }
.suggestions button[aria-pressed="true"] { background: var(--missed); color: #fff }

@media (width < 22.5rem) {
  .segmented { display: grid; flex-basis: 100%; grid-template-columns: 1fr 1fr }
  .signal { padding-inline: 0 }
  .suggestions button { max-width: 100%; height: auto; padding-block: .2rem; white-space: normal }
}
