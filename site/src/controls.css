.pads {
  position: absolute;
  inset: auto var(--edge) var(--edge);
  display: flex;
  gap: 0.4rem;
  user-select: none;
  -webkit-user-select: none;
}

button {
  display: grid;
  place-content: center;
  justify-items: center;
  gap: 0.1rem;
  width: min(5.6rem, 21.5vw);
  height: 4.4rem;
  padding: 0;
  border-radius: 1rem;
  background: var(--glass);
  font-size: 0.8rem;
  touch-action: none;
}

/* One thumb banks, and the other dives and flares. */
button:nth-child(3) { margin-left: auto }
button[aria-pressed="true"] { background: var(--gold); color: var(--night) }

kbd { all: unset; font-size: 1.5rem; line-height: 1.1 }
