cite {
  display: inline-flex;
  align-items: center;
  gap: 0.3em;
  color: var(--primary-text);
  font-size: 0.8125rem;
  font-style: normal;
  overflow-wrap: anywhere;
  vertical-align: middle;
}

.leaf {
  display: grid;
  flex: none;
  width: 4.25rem;
  overflow: hidden;
  border-radius: 0.5rem;
  background: var(--popover);
  box-shadow: 0 0 0 1px var(--border), 0 3px 0 -1px var(--popover), 0 3px 0 0 var(--border);
  text-align: center;
}

.leaf span {
  padding-block: 0.15rem;
  background: var(--primary);
  color: var(--primary-foreground);
  font-size: 0.75rem;
  font-weight: 700;
  letter-spacing: 0.1em;
  text-transform: uppercase;
}

.leaf.urgent span { background: var(--destructive-fill); color: var(--destructive-foreground) }
.leaf b { font: 700 2rem / 1.15 var(--font-heading) }
.leaf small { padding-bottom: 0.25rem; color: var(--muted-foreground); font-size: 0.6875rem }
