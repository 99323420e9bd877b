.form-dialog { width: min(46rem, 100vw - 1rem); max-width: none; max-height: none; padding: 0 }

/* Only the fields scroll, so that a problem and the buttons are always in sight. */
form { display: flex; flex-direction: column; gap: 0; max-width: none; max-height: calc(100dvh - 2rem) }

h2, .body, footer { margin: 0; padding: 1rem clamp(1rem, 3vw, 1.5rem) }
h2 { font-size: 1.4rem; overflow-wrap: anywhere }
footer { justify-content: end }

.body { display: grid; grid-template-columns: minmax(0, 1fr); grid-auto-rows: max-content; gap: 0.9rem; overflow-y: auto; border-top: 1px solid var(--border) }
.alert { margin: 1rem clamp(1rem, 3vw, 1.5rem) }
.body > :global(*) { margin-block: 0 }
