.slider { display: grid; grid-template-columns: 4.2rem minmax(0, 1fr) 2.2rem; align-items: center; gap: 0.3rem; font-size: 0.85rem }
input { grid-area: 1 / 2; width: 100%; min-width: 0; margin: 0 }
output { color: var(--muted-foreground); font-variant-numeric: tabular-nums; text-align: end }
