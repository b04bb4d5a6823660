.week-bars {
  display: grid;
  grid-template-columns: repeat(7, minmax(0, 1fr));
  gap: 5px;
  text-align: center;
  white-space: nowrap;
  font-size: 0.72rem;
  color: var(--muted-foreground);
}

.track { display: flex; align-items: end; height: 2rem; margin-bottom: 2px; border-radius: 5px; background: var(--muted) }
.bar { flex: 1; border-radius: 5px; background: var(--effort) }
.bar.effort-light { height: 34% }
.bar.effort-moderate { height: 67% }
.bar.effort-hard { height: 100% }

.effort-meter { display: grid; gap: 0.35rem }
.effort-meter p { display: flex; max-width: none; margin: 0; justify-content: space-between; gap: 1rem; font-size: 0.875rem }
.over-limit { color: var(--problem) }

.cells { display: flex; gap: 3px }
.cells span { --fill: var(--primary); flex: 1; height: 0.6rem; border-radius: 3px; background: var(--border) }
.cells .over { --fill: var(--problem) }
.cells .used { background: var(--fill) }
.cells .added { background: repeating-linear-gradient(135deg, var(--fill) 0 3px, transparent 3px 6px); box-shadow: inset 0 0 0 1px var(--fill) }
