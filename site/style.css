@import "stet/look";

@palette { color: #17594a; gray: warm }

:root {
  --background: var(--card);
  --font-heading: "Iowan Old Style", Charter, Georgia, "Liberation Serif", serif;
}

body { background: var(--sidebar) }

h1, h2 { margin: 0; font-family: var(--font-heading); letter-spacing: -0.01em }
h1 { font-size: 2.25rem; overflow-wrap: anywhere }
h2 { font-size: 1.4rem }

.alert { max-width: none }

/* A second, quieter line under a name. */
.under { display: block; color: var(--muted-foreground); font-weight: normal }

.panel {
  display: grid;
  grid-template-columns: minmax(0, 1fr);
  align-content: start;
  gap: 1rem;
  padding: clamp(1rem, 2.5vw, 1.5rem);
  border: 1px solid var(--border);
  border-radius: 0.75rem;
  background: var(--card);
}

.panel > * { margin-block: 0 }
.panel > header { display: flex; flex-wrap: wrap; align-items: center; justify-content: space-between; gap: 0.5rem }

/* A main column, and a narrower one beside it if there's room. */
.sides { --gap: 1.25rem; display: grid; grid-template-columns: minmax(0, 1fr); align-items: start; gap: 1.25rem }
.sides .panel { --gap: initial }

@media (min-width: 66rem) {
  .sides { grid-template-columns: minmax(0, 1fr) 23rem }
}

.legend { display: flex; flex-wrap: wrap; gap: 0.3rem 1.1rem; color: var(--muted-foreground); font-size: 0.8125rem }
.legend > span { display: inline-flex; align-items: center; gap: 0.4rem }
.legend i { width: 0.8rem; height: 0.8rem; border-radius: 3px }

/* Fields that sit side by side if there's room. */
.fields { display: grid; grid-template-columns: repeat(auto-fit, minmax(min(11rem, 100%), 1fr)); align-items: start; gap: 0.75rem }

/* One term in a form: its name, and then its fields. */
.clause { display: grid; align-items: start; gap: 0.5rem 1rem; padding-top: 0.9rem; border-top: 1px solid var(--border) }
.clause .unchanged { display: flex; flex-wrap: wrap; justify-content: space-between; gap: 0 1rem; color: var(--muted-foreground) }

@media (min-width: 44rem) {
  .clause { grid-template-columns: 11rem minmax(0, 1fr) }
}

.amount { font: 700 1.4rem var(--font-heading) }

.stats { margin-block: 1.25rem; padding-inline: clamp(0rem, 2vw, 1.5rem) }
.stats > div { padding-top: 0; border-top: 0 }

.closures:empty { display: none }
hgroup .badge { margin-right: 0.3rem }
