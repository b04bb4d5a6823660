.dated-week { container-type: inline-size }
header { display: flex; align-items: baseline; justify-content: space-between; gap: 1rem; margin-bottom: 0.4rem }
h3 { margin: 0 }
.summary { font-size: 0.875rem; font-weight: 600; white-space: nowrap }

ol { display: grid; grid-template-columns: repeat(7, minmax(0, 1fr)); gap: 0.4rem; margin: 0; padding: 0; list-style: none }

li {
  display: grid;
  grid-template-rows: auto 1fr;
  gap: 0.3rem;
  margin: 0;
  padding: 0.4rem;
  border: 1px solid var(--border);
  border-radius: var(--radius);
  background: var(--card);
  text-align: center;
}

.past { background: none; color: var(--muted-foreground) }
li[aria-current] { border-color: var(--primary); box-shadow: 0 0 0 1px var(--primary) }
.date { font-size: 0.85rem; white-space: nowrap }
.contents { display: grid; align-content: start; gap: 0.25rem }
.no-ride { padding-block: 0.3rem; font-size: 0.85rem; color: var(--muted-foreground) }
.resting { padding-inline: 0.5rem; border-radius: 7px; background: var(--muted); color: var(--foreground); font-weight: 600 }

.dated-ride { padding: 0.3rem 0.5rem; border-radius: 7px; background: var(--wash); box-shadow: inset 0 -3px var(--effort); font-size: 0.85rem; line-height: 1.3 }

@container (width > 44rem) {
  .dated-ride { display: grid; padding-inline: 0.25rem }
}

/* On a phone, each date is a row. */
@container (max-width: 44rem) {
  ol { grid-template-columns: minmax(0, 1fr); gap: 0.25rem }
  li { grid-template: auto / 5.6rem minmax(0, 1fr); align-items: center; padding: 0.25rem 0.5rem; text-align: start }
  .contents { grid-template-columns: minmax(0, 1fr) auto; align-items: center; column-gap: 0 }
  .dated-ride { grid-column: 1; padding-block: 0.45rem; box-shadow: inset 3px 0 var(--effort) }
}
