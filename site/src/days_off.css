h2:focus { outline: none }
.left-off { display: grid; gap: 0.4rem }
.left-off > * { margin: 0 }
.left-off > b { color: var(--problem) }
.left-off ul { padding-inline-start: 1.2rem }
