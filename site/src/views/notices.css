.unsaved {
  position: fixed; z-index: 10; inset: auto 0 1rem; display: flex; flex-wrap: wrap; align-items: center; gap: .2rem 1rem;
  width: max-content; max-width: calc(100% - 2rem); margin: auto; padding: .6rem 1rem; border-radius: var(--radius);
  background: var(--ink); color: var(--paper); box-shadow: 0 2px 8px #5b3d1f44;
}
.unsaved span { flex: 1 1 8rem }
.unsaved button { color: inherit }
