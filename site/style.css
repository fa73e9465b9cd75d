@import "stet/look";

@palette { color: #e39a52; gray: warm }

:root {
  --font-heading: "Iowan Old Style", "Palatino Linotype", Palatino, Georgia, "Liberation Serif", serif;
  --radius: 0.7rem;
  --wheel-size: min(100vw - 2rem, 72svh);
  --list-height: 11.25rem;
}

main { min-height: 100svh; background: radial-gradient(70rem 46rem at 42% 14rem, #3d2e25, #1b1512) }
h1, h2 { margin: 0; font-family: var(--font-heading); font-weight: 400; line-height: 1.1 }
h1 { font-size: 1.7rem }
h2 { font-size: 1.4rem }
button:not(.plain, .ghost) { box-shadow: inset 0 0 0 1px #ffffff1c }

.studio { display: grid; gap: 1rem; max-width: 50rem; margin-inline: auto; padding: 1rem }
.studio > header p { margin: 0.4rem 0 0 }
.bench { position: relative }
.beside { display: grid; align-content: start; gap: 0.75rem }
.lessons, .lines { order: 1 }
.lessons button { flex: 1 }
.tools { display: grid; align-content: start; gap: 1.4rem; --gap: 0.3rem }

/* On a tablet or a phone that's on its side, the wheel stays in view while the rest scrolls. */
@media (40rem <= width < 68rem) and (orientation: landscape) {
  :root { --wheel-size: min(100vw - 25rem, 100svh - 5rem) }
  .studio { grid-template-columns: 1fr 21rem; column-gap: 2rem; max-width: none }
  .bench { position: sticky; top: 1rem; grid-area: 1 / 1 / span 4; align-self: start }
}

@media (min-width: 68rem) {
  :root { --wheel-size: clamp(29.5rem, 100svh - 13rem, min(100vw - 41rem, 64rem)) }
  :root { --list-height: max(11.25rem, var(--wheel-size) - 29rem) }
  h1 { font-size: 2.3rem }

  .studio {
    grid-template:
      "title bench coach" auto
      "tools bench coach" 1fr
      "kiln  bench coach" auto
      / 15rem var(--wheel-size) 18rem;
    justify-content: space-evenly;
    gap: 1rem 1.5rem;
    max-width: 110rem;
    padding: 1.5rem 1rem 0;
  }

  .studio > header { grid-area: title }
  .bench { grid-area: bench; align-self: start }
  .beside { grid-area: coach; grid-template-rows: auto 1fr auto; align-content: stretch }
  .lessons { order: 0 }
  .kiln { grid-area: kiln }
  .tools { grid-area: tools; gap: 1rem }
}
