fieldset { display: block; margin: 0; padding: 0; border: 0 }
legend { margin-bottom: 0.55rem; padding: 0; font-size: 0.9rem; font-weight: 600 }
legend span { margin-left: 0.3rem; color: var(--muted-foreground); font-weight: 400 }
div { display: grid; grid-template-columns: repeat(7, minmax(0, 2.6rem)); gap: 0.4rem }

input {
  appearance: none;
  width: 100%;
  height: auto;
  aspect-ratio: 1;
  margin: 0;
  border: 1px solid #fff3;
  border-radius: 50%;
  background:
    radial-gradient(circle at 32% 28%, #fff3, #fff0 35%),
    radial-gradient(closest-side, currentColor var(--fill), #0005 calc(var(--fill) + 1px));
  cursor: pointer;
}

input::before, input::after { content: none }
input:checked { box-shadow: 0 0 0 2px #241c18, 0 0 0 4px var(--primary) }
input:focus-visible { outline: 2px solid var(--foreground); outline-offset: 4px }
