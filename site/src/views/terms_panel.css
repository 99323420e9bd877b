.other-day { display: flex; align-items: center; gap: 0.5rem; color: var(--muted-foreground); font-weight: normal; white-space: nowrap }

.terms { display: grid; gap: 0 }

.terms > div {
  display: grid;
  grid-template-columns: 9.5rem minmax(0, 1fr) 11.5rem;
  gap: 0.15rem 1rem;
  padding-block: 0.65rem;
  border-top: 1px solid var(--border);
}

dt { color: var(--muted-foreground); font-weight: normal }
dd { margin: 0; overflow-wrap: anywhere }
dt + dd { font-weight: 600 }

@media (max-width: 40rem) {
  .terms > div { grid-template-columns: minmax(0, 1fr) }
}
