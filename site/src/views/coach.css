/* It has room for an offer, so that picking a line doesn't move the list below it. */
.coach {
  display: grid;
  align-content: start;
  gap: 0.5rem;
  min-height: 9.75rem;
  padding: 1rem;
  background: #0004;
}

p { margin: 0; color: var(--muted-foreground) }

.choices { display: grid; grid-template-columns: 1fr 1fr; gap: 0.5rem; margin-top: 0.25rem }
.choices button { gap: 0.5rem; height: auto; padding: 0.5rem }

@media (min-width: 68rem) {
  .coach { min-height: 12.5rem }
  .choices button { flex-direction: column; gap: 0.25rem }
}
