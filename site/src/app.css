.title {
  bottom: calc(2 * var(--edge));
  left: calc(2 * var(--edge));
  width: 24rem;
  font-size: 1rem;
}

h1 { justify-self: start; font-size: clamp(2.6rem, 9vmin, 4.4rem); line-height: 1 }
h1 small { display: block; color: var(--gold); font-size: 0.4em; font-style: italic; font-weight: 400; letter-spacing: 0 }

@media (orientation: portrait) {
  .title { inset: var(--edge) 0 auto; font-size: 0.9rem; margin-inline: auto }
}

.title .row { justify-content: center }
.title .primary { flex: 1 0 auto }
.title .ghost { min-height: 2.9rem; border-radius: 2rem; font-size: 1rem }

.tools { position: absolute; top: var(--edge); right: var(--edge); display: flex; gap: 0.4rem }
.tools button { width: 2.9rem; height: 2.9rem; border: 0; border-radius: 50%; background: var(--glass) }

/* A notice goes between the tally and the tools, or on an upright screen, beside the gauges. */
.notices { position: absolute; inset: var(--edge) calc(var(--edge) + 6.5rem) auto 15rem; width: fit-content; margin-left: auto }

@media (orientation: portrait) {
  .notices { inset: var(--under-tally) var(--edge) auto 12.8rem; max-width: 11rem }
  .notices > :global(*) { flex-wrap: wrap }
  .title ~ .notices { inset: auto var(--edge) var(--edge); max-width: none }
}

/* On a phone that's on its side, the title spreads out. */
@media (max-height: 26rem) and (orientation: landscape) {
  .title { bottom: var(--edge); left: var(--edge); gap: 0.4rem; width: 28rem; font-size: 0.85rem }
  .title :is(.primary, .ghost) { padding-inline: 0.6rem; font-size: 0.95rem }
}
