.coach { display: grid; gap: 0.5rem; padding: 1rem; background: #0004 }
p { margin: 0; color: var(--muted-foreground) }

.choices { display: grid; grid-template-columns: 1fr 1fr; gap: 0.5rem; margin-top: 0.25rem }
.choices button { gap: 0.5rem; height: auto; padding: 0.5rem }

svg {
  width: 2.4rem;
  height: auto;
  fill: none;
  stroke: currentColor;
  stroke-width: 4;
  stroke-linecap: round;
  stroke-linejoin: round;
}

@media (min-width: 68rem) {
  .choices button { flex-direction: column }
  svg { width: 100% }
}
