.title {
  bottom: calc(2 * var(--edge));
  left: calc(2 * var(--edge));
  width: 24rem;
  font-size: 1rem;
}

h1 { font-size: clamp(2.6rem, 9vmin, 4.4rem); line-height: 1 }
h1 small { display: block; color: var(--gold); font-size: 0.4em; font-style: italic; font-weight: 400; letter-spacing: 0 }

@media (orientation: portrait) {
  .title { inset: auto 0 var(--edge); margin-inline: auto }
}
