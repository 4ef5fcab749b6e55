.choices { display: flex; flex-wrap: wrap; align-items: center; gap: .5rem 1rem }
.signal { text-transform: capitalize }
.suggestions { gap: .35rem; font-size: .9rem }
.suggestions strong { margin-right: .3rem }
.suggestions button { border-color: transparent; border-radius: 1rem; background: var(--missed-tint) }
.suggestions button[aria-pressed="true"] { background: var(--missed); color: #fff }
