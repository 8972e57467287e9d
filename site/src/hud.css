.tally, .gauges, .cue {
  position: absolute;
  margin: 0;
  padding: 0.45rem 0.9rem;
  border-radius: 0.9rem;
  background: var(--glass);
  font-variant-numeric: tabular-nums;
  white-space: nowrap;
  pointer-events: none;
}

dl { display: flex; gap: clamp(0.4rem, 2vw, 1.2rem); margin: 0 }
dl > div { display: block }
dt { color: inherit; font-size: 0.7rem; opacity: 0.8 }
dd { margin: 0; font-size: clamp(0.95rem, 3vmin, 1.25rem); font-weight: 700; line-height: 1.25 }

.tally { top: var(--edge); left: var(--edge) }
.tally p { margin: 0; color: var(--gold); font-size: clamp(0.72rem, 1.8vmin, 0.85rem); font-weight: 700; line-height: 1.2 }
.grams { color: var(--gold) }

.gauges { top: var(--under-tally); left: var(--edge) }

/* The ledges are in the top of the picture at the flare, so with room, the gauges join the pads. */
@media (min-width: 44.01rem) and (min-height: 34.01rem) {
  .gauges { top: auto; bottom: calc(var(--edge) + 4.8rem) }
}

@media (min-width: 80rem) {
  .gauges { inset: auto calc(var(--edge) + 12.2rem) var(--edge) auto }
}

.gauges dd {
  width: 4.8em;
  padding-bottom: 0.5rem;
  background: linear-gradient(var(--gold) 0 0), linear-gradient(rgb(255 255 255 / 0.2) 0 0);
  background-position: left bottom;
  background-repeat: no-repeat;
}

.cue {
  bottom: var(--edge);
  left: 50%;
  display: flex;
  flex-wrap: wrap;
  justify-content: center;
  column-gap: 0.6rem;
  width: 21rem;
  max-width: calc(100% - 2 * var(--edge) - 23.6rem);
  padding-inline: 0.4rem;
  font-size: min(1em, 4vw);
  text-align: center;
  translate: -50%;
}

.cue strong { width: 100%; font-size: 1.15rem }
.cue[data-arrival="gentle"] { background: #6dff9c; color: var(--night) }
.cue[data-arrival="firm"] { background: #ffc233; color: var(--night) }
.cue[data-arrival="crash"] { background: #ff7a70; color: var(--night) }

@media (max-width: 44rem) {
  .cue { bottom: calc(var(--edge) + 5rem); max-width: calc(100% - 2 * var(--edge)) }
}

/* On a short screen the cue is small, so that it doesn't hide her. Over the pads, it takes one line.
   This height is small_cue_height in scene/camera.stet. */
@media (max-height: 34rem) {
  .cue { padding-block: 0.2rem; font-size: 0.8rem; line-height: 1.25 }
  .cue strong { font-size: inherit }
}

@media (max-height: 34rem) and (max-width: 44rem) and (orientation: landscape) {
  .cue { width: max-content; padding-inline: 0.9rem }
  .cue strong { width: auto }
}
