svg { fill: none; stroke-linecap: round; stroke-linejoin: round }

.shape { width: 2.4rem; height: auto; stroke: currentColor; stroke-width: 4 }

@media (min-width: 68rem) {
  .shape { width: clamp(3.5rem, 100svh - 45.75rem, 6.5rem) }
}

.place {
  flex: none;
  width: 2.1rem;
  height: 2.1rem;
  border-radius: 50%;
  background: #120e0c;
  box-shadow: 0 0 0 1px #fff2;
}

.of-cobalt, .of-iron { background: #d8cbb8 }
