.replay { display: grid; grid-template-rows: 1fr auto; gap: 0.5rem; min-width: 0; min-height: 0 }

canvas {
  width: 100%;
  height: 100%;
  min-height: min(70vw, 70vh);
  border-radius: 1rem;
  contain: size;
  cursor: grab;
  touch-action: pan-y;
}

.row { align-items: center }
label { display: flex; flex: 1 1 20rem; align-items: center; gap: 0.8rem; max-width: 24rem; margin: 0; white-space: nowrap }
