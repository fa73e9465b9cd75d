.kiln { display: grid; gap: 1rem; padding: 1rem; background: #0004 }
button { height: 2.9rem; font-size: 1.05rem }
button:enabled { background: linear-gradient(#b8431c, #8f2a10); color: #fff6ea }
button:enabled:hover { filter: brightness(1.15) }
