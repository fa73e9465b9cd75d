.pedals {
  display: flex;
  align-items: end;
  justify-content: space-between;
  margin-top: -0.4rem;
  container-type: inline-size;
}

button { border-radius: 2rem; touch-action: manipulation }
.kick { height: 3.25rem; padding-inline: 1.4rem; font-size: 1.1rem }
.speed { display: flex; align-items: center; gap: 0.2rem 0.4rem }
.speed p { margin: 0; color: var(--muted-foreground) }
.speed b { color: var(--foreground); font: 1.5rem var(--font-heading) }
.speed button { height: 2.75rem; padding-inline: 0.45rem }

/* Its label takes two lines, so that it fits beside Brake. A new label doesn't move either. */
.same-speed { width: 4.5rem; line-height: 1.1; white-space: normal; text-wrap: balance }

/* A small phone has only 15rem for the row when it's on its side. */
@container (width < 20rem) {
  .kick { padding-inline: 0.4rem }
  .speed { gap: 0.25rem }
  .speed p, .speed b { display: block; line-height: 1; text-align: center }
}

/* With room to spare, these tuck into the corners that the round wheel leaves. */
@media (min-width: 68rem) {
  .pedals { position: absolute; inset: auto -1rem -0.75rem 0; pointer-events: none }
  button { pointer-events: auto }
  .speed { display: grid; grid-template-columns: auto auto }
  .speed p { grid-area: 1 / 2; text-align: center }
  .speed button { grid-row: 2 }
}
