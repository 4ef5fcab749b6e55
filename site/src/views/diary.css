.deed { display: flex; align-items: center; gap: .5rem; --prop-size: 1.4rem }
.actions { display: inline-flex; gap: .4rem }
