.lines { padding: 0.5rem; background: #0004 }
fieldset { display: grid; gap: 0.5rem; min-width: 0; margin: 0; padding: 0; border: 0 }
p { margin: 0; padding: 0.5rem; color: var(--muted-foreground) }

/* A stroke dims the list as a whole. Fading each of 200 rows would hold up its first frames. */
#lines { contain: strict; height: var(--list-height); overflow-y: auto; scrollbar-width: thin }
fieldset:disabled #lines { opacity: 0.5 }

label {
  position: relative;
  display: flex;
  align-items: center;
  gap: 0.6rem;
  height: 2.5rem;
  padding-inline: 0.4rem;
  border-radius: 0.5rem;
  color: inherit;
  cursor: auto;
  font-weight: 400;
  opacity: 1;
}

/* The radio button is the row's background. */
input, input:checked, input:disabled {
  appearance: none;
  position: absolute;
  inset: 0;
  width: 100%;
  height: 100%;
  margin: 0;
  border: 0;
  border-radius: inherit;
  background: none;
  box-shadow: none;
  opacity: 1;
  transition: none;
}

input::before, input::after { content: none }
input:enabled { cursor: pointer }
input:enabled:not(:checked):hover { background: #ffffff10 }
input:checked { background: #e39a5222; box-shadow: inset 0 0 0 1px var(--primary) }
input:focus-visible { outline: 2px solid var(--foreground); outline-offset: -2px }
