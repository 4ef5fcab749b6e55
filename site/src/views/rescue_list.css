.best { display: inline-flex; align-items: center; gap: .5rem; font-weight: 700 }
