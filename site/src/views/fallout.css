.total { display: flex; align-items: baseline; justify-content: space-between; gap: 1rem; max-width: none; margin-top: 0.75rem }
