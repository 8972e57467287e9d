.review {
  display: grid;
  grid-template-columns: minmax(0, 1fr);
  grid-auto-rows: max-content;
  gap: 1rem 1.5rem;
  height: 100%;
  padding: max(var(--edge), 0.8rem);
  overflow-y: auto;
}

header { display: grid; gap: 0.7rem }
h1, p { margin: 0 }
h1 { font-size: 2.8rem; line-height: 1.1; outline: none }
.need { font-weight: 700 }
h1 small { display: block; color: var(--gold); font-size: 0.45em; font-style: italic; font-weight: 400; letter-spacing: 0 }

section :global(tr) { --row-background: var(--night) }
section p { margin-top: 0.6rem }
section :global(:is(th, td)) { padding-inline: 0.4rem; background: var(--night); white-space: nowrap }

@media (min-width: 60rem) {
  .review { grid-template: auto 1fr / minmax(0, 1fr) 25rem }
  .review > :global(.replay) { position: sticky; top: 0; grid-area: 1 / 1 / 3; max-height: calc(100dvh - 2 * max(var(--edge), 0.8rem)) }
}
