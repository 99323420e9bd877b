.due { display: grid; grid-template-columns: repeat(auto-fit, minmax(min(24rem, 100%), 1fr)); gap: 1rem }

article.panel { position: relative; grid-template-columns: auto minmax(0, 1fr); align-items: center; gap: 1.1rem; padding-block: 1.1rem }
article.panel:hover { border-color: var(--primary-text) }
article > div { display: grid; gap: 0.2rem; overflow-wrap: anywhere }

/* It takes the place of a calendar leaf. */
.sign { display: grid; place-items: center; width: 4.25rem; font-size: 2.25rem }

a { color: inherit; text-decoration: none }

/* The link covers its whole card. */
a::after { content: ""; position: absolute; inset: 0 }
