canvas {
  display: block;
  width: var(--wheel-size);
  height: var(--wheel-size);
  margin-inline: auto;
  border-radius: 50%;
  box-shadow: 0.6rem 1rem 2.5rem #000a;
  cursor: pointer;
  touch-action: none;
  user-select: none;
}

.aiming { cursor: crosshair }
