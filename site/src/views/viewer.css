/* It fills the window, so the second half of a double click can't land outside and close it.
   That's one of the guards that state/presses.stet lists. */
.viewer {
  inset: 0;
  width: 100%;
  max-width: none;
  height: 100%;
  max-height: none;
  margin: 0;
  padding: 0;
  overflow-x: hidden;
  border: 0;
  border-radius: 0;
  background: radial-gradient(circle at 50% 40%, #4a392e, #17120f 75%);
}

.piece {
  display: grid;
  place-content: center;
  justify-items: center;
  gap: 0.6rem;
  min-height: 100%;
  padding: 1rem;
  text-align: center;
}

h2 { margin-top: 0.9rem; font-size: 1.9rem }
p { margin: 0 0 0.5rem; color: var(--muted-foreground) }
.row { justify-content: center }
h2, p, .row { position: relative }

.glow {
  position: relative;
  width: min(100vw - 2rem, max(100svh - 13rem, 14rem), 52rem);
  border-radius: 50%;
  box-shadow: 1rem 1.5rem 3rem #000b;
  touch-action: pinch-zoom;
}

/* --heat goes from 0 to 1 and back in the kiln, and the gloss appears as --chalk falls to 0. */
.glow::after {
  content: "";
  position: absolute;
  inset: 0;
  border-radius: 50%;
  background: radial-gradient(closest-side, #ffe27ae8, #ff9a1edc 60%, #ff5a08d8);
  box-shadow: 0 0 9rem 3rem #e8480c;
  opacity: var(--heat);
  pointer-events: none;
}

canvas {
  display: block;
  width: 100%;
  aspect-ratio: 1;
  filter: contrast(calc(1 - 0.5 * var(--chalk))) brightness(calc(1 + 0.3 * var(--chalk)));
}
