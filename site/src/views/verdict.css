.verdict { display: flex; flex-wrap: wrap; align-items: center; gap: 1rem 1.25rem }
.words { display: grid; flex: 1 1 12rem; gap: 0.3rem }
.words p { color: var(--muted-foreground) }
.row { gap: 0.75rem 1rem }
