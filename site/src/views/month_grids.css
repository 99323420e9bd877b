.months { display: grid; grid-template-columns: repeat(auto-fit, minmax(9.25rem, 1fr)); align-items: start; gap: 1.25rem }

.month {
  display: grid;
  grid-template-columns: repeat(7, 1fr);
  gap: 2px;
  max-width: 15rem;
  font-size: 0.75rem;
  font-variant-numeric: tabular-nums;
  text-align: center;
}

.month b { grid-column: 1 / -1; font-size: 0.8125rem; text-align: left }
.month small { color: var(--muted-foreground); font-size: 0.6875rem }
.month .caption { grid-column: 1 / -1; text-align: left; overflow-wrap: anywhere }
.month span { padding-block: 0.25rem; border-radius: 4px }

[data-part="opens"] { background-color: var(--success); color: var(--card); font-weight: 700 }
[data-part="window"] { background-color: color-mix(in srgb, var(--success-mark) 25%, var(--card)) }
[data-part="send"] { background-color: var(--destructive-fill); color: var(--destructive-foreground); font-weight: 700 }
[data-part="transit"] { background-color: color-mix(in srgb, var(--destructive-fill) 17%, var(--card)) }
[data-part="notice"] { background-color: color-mix(in srgb, var(--warning-mark) 22%, var(--card)) }
[data-part="renewal"] { background-color: var(--foreground); color: var(--card); font-weight: 700 }

.off:not([data-part="renewal"], .holiday) { opacity: 0.5 }
.holiday { box-shadow: inset 0 0 0 2px var(--primary-text) }
