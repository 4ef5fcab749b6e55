.heirloom {
  display: flex; align-items: center; justify-content: space-between; gap: .6rem;
  margin: 0; padding: .5rem .5rem .5rem .8rem; border-radius: .6rem; background: var(--highlight);
}
.heirloom button { flex: none }
q { font-family: var(--font-heading); font-style: italic }
