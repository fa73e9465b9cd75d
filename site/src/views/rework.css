.rework { display: grid; grid-template-columns: repeat(3, 1fr); gap: 0.4rem }
button { min-width: 0; padding-inline: 0.25rem; touch-action: manipulation }
