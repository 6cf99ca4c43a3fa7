.tallies { display: flex; flex-wrap: wrap; gap: 0.3rem }
.score { display: inline-flex; align-items: center; gap: 0.6rem; font-variant-numeric: tabular-nums; white-space: nowrap }
.track { width: 4rem; height: 0.4rem; overflow: hidden; border-radius: 1rem; background: var(--border) }
.fill { display: block; height: 100%; background: var(--success) }
