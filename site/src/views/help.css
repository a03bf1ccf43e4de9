.help { width: 40rem; max-width: calc(100vw - 1.5rem) }

h2 { color: var(--gold); font-size: 1.5rem; font-weight: 400; outline: none }
h3 { margin: 1rem 0 0; color: var(--gold); font-size: 1.1rem; font-weight: 400 }
p, ol, ul { margin: 0.4rem 0 0 }
li { margin: 0.15rem 0 }
details, .primary { margin-top: 1rem }
.ancient { font-size: 0.8em }
