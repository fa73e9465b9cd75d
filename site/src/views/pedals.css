.pedals { display: flex; align-items: end; justify-content: space-between; margin-top: -0.4rem }
button { border-radius: 2rem; touch-action: manipulation }
.kick { height: 3.25rem; padding-inline: 1.4rem; font-size: 1.1rem }
.speed { display: flex; align-items: center; gap: 0.2rem 0.75rem }
.speed p { margin: 0; color: var(--muted-foreground) }
.speed b { color: var(--foreground); font: 1.5rem var(--font-heading) }

/* With room to spare, these tuck into the corners that the round wheel leaves. */
@media (min-width: 68rem) {
  .pedals { position: absolute; inset: auto 0 0; pointer-events: none }
  button { pointer-events: auto }
  .speed { flex-direction: column }
}
