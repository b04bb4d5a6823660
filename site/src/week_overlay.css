ol, ul { padding: 0; list-style: none }
li { margin: 0 }

.week-overlay { container-type: inline-size }
.days { display: grid; grid-template-columns: repeat(7, minmax(0, 1fr)); gap: 0.4rem }

.days > li {
  display: grid;
  grid-template-rows: auto 1fr;
  gap: 0.45rem;
  padding: 0.45rem;
  border: 1px solid var(--border);
  border-radius: var(--radius);
  background: var(--card);
  text-align: center;
}

.days > .flagged { border-color: var(--problem); background: var(--problem-wash) }
.day-name { white-space: nowrap }
.rides { display: flex; flex-direction: column; gap: 0.3rem; min-height: 3.9rem }
.free { margin: auto; font-size: 0.85rem; color: var(--muted-foreground) }
.flag { font-size: 0.78rem; font-weight: 600; color: var(--problem) }

.ride {
  flex: 1;
  display: grid;
  align-content: center;
  padding: 0.45rem 0.25rem 0.6rem;
  border-radius: 7px;
  background: var(--wash);
  box-shadow: inset 0 -3px var(--effort);
  font-size: 0.85rem;
  line-height: 1.3;
  text-align: center;
}

.ride.proposed { padding-block: calc(0.525rem - 2px); border: 2px dashed var(--effort); box-shadow: none }

.choices { display: grid; gap: 0.25rem }
.choices.taken button { border-color: transparent; background: none; box-shadow: none; color: var(--muted-foreground) }
.choices button:hover { background: var(--wash) }
.choices button[aria-pressed=true] { border-color: var(--effort); background: var(--wash); box-shadow: 0 0 0 1px var(--effort); color: var(--foreground) }

.efforts { display: flex; flex-wrap: wrap; gap: 0.4rem 1.5rem; font-size: 0.85rem }
.efforts li { padding-inline-start: 0.5rem; border-inline-start: 4px solid var(--effort) }

.verdict { display: grid; gap: 0.3rem; font-weight: 600 }
.verdict li { display: flex; align-items: center; gap: 0.5rem }
.problem { color: var(--problem) }

/* The days share their rows, so that a second ride or a flag takes no room from the first ride. */
@container (width > 38rem) {
  .aligned { row-gap: 0 }
  .aligned > li { grid-row: span 5; grid-template-rows: subgrid; row-gap: 0 }
  .aligned .rides { display: contents }
  .aligned .ride { min-height: 3.9rem }
  .aligned .day-name { margin-bottom: 0.45rem }
  .aligned .ride + .ride, .aligned .flag { margin-top: 0.3rem }
  .aligned .flag { grid-row: 4 }
  .aligned .choices { grid-row: 5; margin-top: 0.45rem }
}

/* On a phone, each day is a row. */
@container (max-width: 38rem) {
  .days { grid-template-columns: minmax(0, 1fr) }
  .days > li { grid-template: auto / 2.2rem minmax(0, 1fr); grid-auto-flow: column; align-items: center; gap: 0.3rem; padding: 0.35rem }
  .rides { min-height: 2.6rem }
  .choices { grid-auto-flow: column; gap: 0.2rem }
  .choices button { min-height: 2.6rem; padding-inline: 0.4rem; font-size: 0.8rem }
}
