.alternatives {
  display: grid;
  grid-template-columns: repeat(auto-fill, minmax(min(14rem, 45%), 1fr));
  gap: 0.75rem;
  padding: 0;
  list-style: none;
}

.alternatives li { display: grid; grid-template: auto auto 1fr / minmax(0, 1fr); gap: 0.6rem; margin: 0; padding: 0.8rem }
.alternatives small { display: block }
.kind { font-weight: 600; color: var(--primary-text) }
.cost { font-size: 1.1rem; font-weight: 600 }
.diary-flag { display: block; font-weight: 600; color: var(--problem) }
