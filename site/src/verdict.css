.verdict {
  inset: auto 0 var(--edge);
  gap: 0.55rem;
  width: 26rem;
  margin-inline: auto;
}

header { display: flex; align-items: baseline; justify-content: space-between }
h2 { font-size: 1.9rem; line-height: 1 }
strong { color: var(--gold); font-size: 1.4rem }
small { color: var(--gold) }
.wary { color: #ffb3ad }

dl { display: grid; grid-template-columns: 1fr 1fr; gap: 1.2rem }
dl > div { display: block }
dt { color: inherit; font-size: 0.75rem; opacity: 0.8 }
dd { margin: 0; font-weight: 700 }
svg { display: block; width: 100% }

/* On a short screen the card moves aside, so that it doesn't hide her.
   This height and width are side_card_height and side_card_width in scene/camera.stet. */
@media (max-height: 40rem) and (orientation: landscape) {
  .verdict { width: 19rem; margin-right: var(--edge) }
}

/* On a small phone it closes up, so that even the longest card stays under the tools. */
@media (max-height: 27rem), (max-height: 40rem) and (orientation: portrait) {
  .verdict { gap: 0.2rem; padding: 0.5rem 0.8rem; font-size: 0.78rem; line-height: 1.2 }
  h2, strong { font-size: 1.2rem; line-height: 1 }
  small, dt { font-size: 0.72rem; line-height: 1.2 }
  .verdict .primary { min-height: 2.4rem; margin-top: 0.2rem }
}

@media (max-height: 19rem) {
  .verdict { gap: 0.1rem; padding-block: 0.35rem }
}
