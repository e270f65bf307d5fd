.label-card { display: grid; gap: 0.5rem; padding: 0.75rem 0.9rem; border: 3px double var(--rule); background: var(--paper) }
header { display: flex; align-items: start; justify-content: space-between }
