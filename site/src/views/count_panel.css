.steps { display: grid; margin: 0; padding: 0; list-style: none }

li {
  display: grid;
  grid-template-columns: 5.5rem 9rem minmax(0, 1fr) 11.5rem;
  align-items: center;
  gap: 0.15rem 0.75rem;
  margin: 0;
  padding: 0.55rem 0 0.55rem 0.75rem;
  border-left: 3px solid var(--warning-mark);
}

li:first-child { border-color: var(--foreground) }
li:last-child { border-color: var(--destructive-fill); border-radius: 0 0.4rem 0.4rem 0; background: var(--destructive-soft) }
.window li { border-color: var(--success-mark) }
.window li:last-child { background: var(--success-soft) }

small { color: var(--muted-foreground) }

@media (max-width: 46rem) {
  li { grid-template-columns: 5rem minmax(0, 1fr) }
  small { grid-row: span 3; align-self: start }
}
