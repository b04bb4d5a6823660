.requests { display: grid; gap: 0.4rem; padding: 0; list-style: none }

.requests li {
  display: flex;
  flex-wrap: wrap;
  align-items: center;
  justify-content: space-between;
  gap: 0.5rem 1rem;
  margin: 0;
  padding: 0.55rem 0.75rem;
  border: 1px solid var(--border);
  border-radius: var(--radius);
  background: var(--card);
}

.clashes { margin: 0; font-size: 0.875rem; font-weight: 600; color: var(--problem) }
