ol, ul { margin: 0; padding: 0; list-style: none }

.documents > li {
  position: relative;
  margin: 0 0 0 0.3rem;
  padding: 0 0 1.1rem 1.1rem;
  border-left: 2px solid var(--border);
  overflow-wrap: anywhere;
}

.documents > li:last-child { padding-bottom: 0; border-color: transparent }

.documents > li::before {
  content: "";
  position: absolute;
  top: 0.3rem;
  left: -6px;
  width: 10px;
  height: 10px;
  border-radius: 50%;
  background: var(--primary-text);
  box-shadow: 0 0 0 5px var(--card);
}

.title { display: flex; align-items: start; justify-content: space-between; gap: 0.5rem }
.title button { margin-block: -0.3rem }

ul { margin-top: 0.3rem; font-size: 0.8125rem }
del { color: var(--muted-foreground); text-decoration-color: var(--destructive) }
ins { font-style: italic; text-decoration: none }
