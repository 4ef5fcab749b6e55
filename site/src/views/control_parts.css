.prompt { display: flex; align-items: center; justify-content: space-between; gap: 1rem }
.prompt h2 { margin: 0; font: 700 1.35rem/1.25 var(--font-heading) }
.prompt p { margin: 0; color: var(--muted-foreground) }
.prompt > :global(button) { flex: none; min-width: 6rem; min-height: 2.75rem }

.cares { display: grid; grid-template-columns: repeat(4, 1fr) 1.2fr; gap: .5rem; --prop-size: 2.2rem }
.cares button {
  position: relative; display: flex; align-items: center; justify-content: center; gap: .4rem;
  padding: .55rem .25rem; border: 2px solid var(--ink); border-radius: .9rem;
  background: #fff; box-shadow: 0 3px 0 var(--ink); font-weight: 700; white-space: nowrap;
  cursor: pointer; transition: translate .1s, box-shadow .1s, opacity .2s;
}
.cares button::before {
  content: attr(aria-keyshortcuts) / ""; position: absolute; top: 1px; right: 7px;
  color: var(--muted-foreground); font-size: .7rem; font-weight: 400;
}
.cares button:enabled:hover { background: var(--highlight) }
.cares button:enabled:active, .cares button:disabled { translate: 0 3px; box-shadow: none }
.cares button:disabled { opacity: .35; cursor: default }
.cares button.is-chosen { opacity: 1; background: var(--highlight) }

.outcomes { display: grid; gap: .3rem; margin: 0; padding: 0; list-style: none }
.outcomes:empty { position: absolute }
.outcomes li {
  display: flex; align-items: center; gap: .5rem; min-height: 2.25rem; padding: .15rem .3rem .15rem .7rem;
  border-radius: .6rem; background: var(--met-tint); color: var(--met);
}
.outcomes li.is-missed { background: var(--missed-tint); color: var(--missed) }
.outcomes span { flex: 1; color: var(--ink) }

/* This is the width of the .controls that they're in, and not the window's. */
@container (width < 40rem) {
  .cares button { flex-direction: column; gap: .1rem }
}

@media (width < 40rem) {
  .prompt { min-height: 5.2rem }
  .prompt h2 { font-size: 1.1rem }
  .cares { gap: .3rem }
  .cares button::before { content: none }
  .cares button { font-size: .72rem }
}
