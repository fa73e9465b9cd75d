.shelf {
  --board: 1.8rem;

  display: flex;
  justify-content: safe center;
  gap: 1.75rem;
  margin: 0;
  padding: 1.25rem 1.5rem 0;
  overflow-x: auto;
  list-style: none;
  background:
    linear-gradient(#4a2f1b, #96693f 0.5rem, #b98a58 0.55rem, #65401f 0.65rem, #4b2e17)
    bottom / 100% calc(var(--board) + 0.5rem) no-repeat local;
  box-shadow: 0 1rem 1rem -0.5rem #0008;
  scrollbar-width: thin;
}

li { flex: none; margin: 0 }
button { display: grid; gap: 0; justify-items: center }

canvas {
  width: 7.5rem;
  height: 7.5rem;
  border-radius: 50%;
  box-shadow: 0.35rem 0.15rem 0.6rem #000a;
  transform-origin: bottom;
}

span { color: #f3e2c8; font: italic 0.95rem / var(--board) var(--font-heading) }

@media (prefers-reduced-motion: no-preference) {
  canvas { transition: scale 0.2s }
  button:hover canvas { scale: 1.08 }
}
