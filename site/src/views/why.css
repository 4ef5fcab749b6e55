.belief { display: flex; align-items: center; gap: .6rem; color: var(--ink); font: italic 1.15rem var(--font-heading) }
h3 { display: inline; margin-right: .6rem; font-size: .95rem }
.sources { max-height: 13rem }
.sources :global(button) { margin-left: .5rem }

.strip { display: flex; justify-content: center; gap: 3.6rem; margin-block: 1.2rem; padding: 0; list-style: none }
.strip li {
  position: relative; display: grid; flex: 0 1 17rem; align-content: start; gap: .1rem; min-width: 0; margin: 0;
  padding: .5rem .5rem .7rem; border-radius: .5rem; background: #fff; box-shadow: 0 2px 8px #5b3d1f44;
  font-size: .9rem;
}
.strip li.is-yours { background: var(--highlight) }
.strip li.is-sitters { background: #f1e8ff }
.strip strong { margin-top: .4rem }
.strip li > :global(button) { justify-self: start; margin-top: .3rem }
.strip small { color: #66554f }
.strip li + li::before {
  content: "because →"; position: absolute; top: 30%; right: 100%; width: 3.6rem;
  color: var(--primary-text); font-size: .72rem; font-weight: 700; text-align: center;
}

@media (width < 46rem) {
  .strip { flex-direction: column; gap: 1.8rem }
  .strip li { flex: none; grid-template-columns: 9rem 1fr; column-gap: .6rem; padding: .4rem }
  .strip li > :global(svg) { grid-row: span 4 }
  .strip li + li::before { content: "because ↓"; inset: -1.4rem 0 auto; width: auto }
}
