.patience {
  display: flex; flex-wrap: wrap; align-items: center; gap: .2rem .8rem;
  color: var(--muted-foreground); font-size: .85rem; font-variant-numeric: tabular-nums;
}
.patience.is-short { color: var(--missed) }
.track { flex: 1 1 10rem }
.yarn {
  height: 7px; border-radius: 4px; transition: width 1s linear;
  background: repeating-linear-gradient(120deg, #e8705a 0 5px, #b8452f 5px 7px);
}
