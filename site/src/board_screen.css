.filters input { flex: 0 1 18rem; margin-inline-end: auto }

.horses {
  display: grid;
  grid-template-columns: repeat(auto-fill, minmax(min(19rem, 100%), 1fr));
  gap: 1.25rem;
  padding: 0;
  list-style: none;
}

.horse-card {
  position: relative;
  display: grid;
  grid-template-rows: auto 1fr;
  overflow: hidden;
  border: 1px solid var(--border);
  border-radius: 14px;
  background: var(--card);
  transition: box-shadow 150ms;
}

.horse-card:hover { box-shadow: 0 6px 22px #0002 }
.picture { aspect-ratio: 9 / 4 }
.details { display: grid; grid-template-rows: 1fr; gap: 0.9rem; padding: 1rem 1.1rem 1.2rem }
.details p, .details h2 { margin: 0 }
.details .muted { font-size: 0.875rem }
.heading { display: flex; align-items: baseline; justify-content: space-between; gap: 1rem }
.price { white-space: nowrap }

/* The name's link covers the whole card. */
h2 a { color: inherit; text-decoration: none }
h2 a::after { content: ""; position: absolute; inset: 0 }

.ribbon {
  position: absolute;
  inset: 0.7rem 0.7rem auto auto;
  padding: 0.1rem 0.6rem;
  border-radius: 1rem;
  background: var(--card);
  font-size: 0.78rem;
  font-weight: 600;
}

.legend { gap: 0.3rem 1.25rem; font-size: 0.85rem; color: var(--muted-foreground) }
.legend span::before { content: ""; display: inline-block; width: 0.7rem; height: 0.7rem; margin-inline-end: 0.4rem; border-radius: 3px; background: var(--effort) }

@media (max-width: 40rem) {
  .filters input, .segmented { flex: 1 0 100% }
  .segmented button { flex: 1; padding-inline: 0 }
}
