.rework { display: grid; grid: auto auto / auto-flow 1fr; gap: 0.4rem }
button { min-width: 0; padding-inline: 0.25rem; touch-action: manipulation }

/* It has room for two lines, so that a reason doesn't move the buttons. */
p { min-height: 2lh; margin: 0; padding-inline: 0.5rem; color: var(--muted-foreground) }
