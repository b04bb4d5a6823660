.conversation { display: grid; gap: 0.7rem; max-width: 44rem; padding: 0; list-style: none }
.conversation li { display: grid; grid-template-columns: auto minmax(0, 1fr); align-items: baseline; gap: 0.7rem; margin: 0 }
.step { margin-inline-end: 0.5rem }

.message {
  width: fit-content;
  margin: 0.3rem 0 0;
  padding: 0.55rem 0.85rem;
  border: 1px solid var(--border);
  border-radius: 2px 12px 12px;
  background: var(--card);
}

.message.mine { background: color-mix(in srgb, var(--primary) 10%, var(--card)) }
form { max-width: 44rem }
