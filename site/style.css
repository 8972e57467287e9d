@import "stet/look";

@palette { color: #f5b921; gray: warm }

:root {
  --font-heading: "Iowan Old Style", "Palatino Linotype", Palatino, Georgia, "Liberation Serif", serif;
  --edge: clamp(0.5rem, 2vmin, 1.25rem);
  --under-tally: calc(var(--edge) + clamp(4.2rem, 12.5vmin, 4.9rem));
  --night: #0e1c1e;
  --glass: rgb(14 28 30 / 0.84);
  --cream: #fbf1dc;
  --gold: #ffcb3d;
}

.game {
  position: fixed;
  inset: 0;
  overflow: hidden;
  background: var(--night);
  color: var(--cream);
}

.stage {
  position: absolute;
  width: 100%;
  height: 100%;
}

.panel {
  position: absolute;
  display: grid;
  gap: 0.8rem;
  max-width: calc(100% - 2 * var(--edge));
  padding: clamp(0.9rem, 3vmin, 1.6rem);
  border-radius: 1.25rem;
  background: var(--glass);
}

.panel :is(h1, h2, p, dl) { margin: 0 }

button.primary {
  min-height: 2.9rem;
  padding-inline: 1.5rem;
  border-radius: 2rem;
  background: var(--gold);
  color: var(--night);
  font-size: 1.05rem;
  font-weight: 700;
}

.notices > * {
  display: flex;
  align-items: center;
  justify-content: space-between;
  gap: 0 0.4rem;
  margin: 0;
  padding: 0.35rem 0.6rem;
  border-radius: 0.9rem;
  background: var(--cream);
  color: var(--night);
  font-size: 0.75rem;
  line-height: 1.2;
}

.notices button {
  min-height: 2rem;
  padding: 0;
  border: 0;
  background: none;
  box-shadow: none;
  color: inherit;
  font-size: inherit;
  text-decoration: underline;
}

/* A toast goes under the tools, since at the foot of the window it would cover the pads. */
.toasts {
  --toasts-inset: var(--under-tally) var(--edge) auto auto;
  width: min(11rem, 100vw - 13.2rem);
}

.toast { gap: 0.2rem; padding: 0.35rem 0.2rem 0.35rem 0.6rem; font-size: 0.75rem; line-height: 1.2 }
