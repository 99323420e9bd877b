.timeline { --names: 21.5rem; position: relative; padding-top: 1.75rem }

.scale { position: absolute; inset: 0 0 0 var(--names) }
.scale > * { position: absolute; inset-block: 0 }

.scale > span {
  padding-left: 0.35rem;
  border-left: 1px solid var(--border);
  color: var(--muted-foreground);
  font-size: 0.75rem;
  white-space: nowrap;
}

.scale small { font-size: inherit }

ul { margin: 0; padding: 0; list-style: none }

li {
  position: relative;
  display: grid;
  grid-template-columns: calc(var(--names) - 8rem) 8rem minmax(0, 1fr);
  align-items: center;
  max-width: none;
  margin: 0;
  padding-block: 0.45rem;
  border-top: 1px solid var(--border);
}

li > :global(.badge) { justify-self: start }
li.order { border-top: 0 }

.name { padding-right: 0.5rem; overflow-wrap: anywhere }
.name a { color: inherit; font-weight: 600; text-decoration-color: var(--border) }
.name a:hover { color: var(--primary-text) }
.order .name { margin-left: 0.25rem; padding-left: 0.75rem; border-left: 2px solid var(--border) }

.track { position: relative; height: 1.75rem }
.track i { position: absolute; top: 50%; translate: -50% -50% }
.track .runs, .track .late, .track .window { height: 0.65rem; translate: 0 -50% }

.runs { background: color-mix(in srgb, var(--primary-text) 28%, var(--card)) }
.late { background: repeating-linear-gradient(135deg, var(--warning-mark) 0 2px, var(--warning-soft) 2px 5px) }
.window { z-index: 1; background: var(--success-mark) }

/* It's taller than the send-by dot, so that it still shows where a narrow lane puts them together. */
.track i.opens { z-index: 1; width: 4px; height: 1.4rem; border-radius: 2px; background: var(--success) }

:is(.track, .legend) i.send {
  z-index: 2;
  width: 0.85rem;
  height: 0.85rem;
  border-radius: 50%;
  background: var(--destructive-fill);
  box-shadow: 0 0 0 2px var(--card);
}

:is(.track, .legend) i.renewal { z-index: 1; width: 3px; height: 1.15rem; background: var(--foreground) }
:is(.track, .legend) i.last { width: 0.8rem; height: 0.8rem; border-radius: 2px; background: var(--ink-1) }
:is(.scale, .legend) i.today { width: 0; border-left: 2px dotted var(--primary-text); border-radius: 0 }

.legend { margin-top: 1rem }

@media (max-width: 52rem) {
  .timeline { --names: 0rem }
  .scale > span { bottom: auto; padding-left: 2px; font-size: 0.625rem }
  .scale > .today { top: 1rem; height: 0.75rem }
  li { grid-template-columns: minmax(0, 1fr) auto }
  .track { grid-column: 1 / -1 }
}
