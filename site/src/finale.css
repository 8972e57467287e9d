.finale { display: grid; gap: 0.5rem; margin-top: 0.4rem }

h2, p { margin: 0 }
h2 { color: var(--gold); font-family: var(--font-heading); font-size: 1.35rem }

.finale :global(tr) { --row-background: var(--night) }
.finale :global(:is(th, td)) { height: auto; padding: 0.2rem 0.4rem; background: var(--night) }
