.help { width: min(36rem, 100vw - 2rem) }
h2 { margin: 0; font-size: 1.5rem; font-weight: 400; outline: none }
p { margin: 0.7rem 0; color: inherit; font-size: 1rem; line-height: 1.35 }
.keys { display: grid; grid-template-columns: 1fr 1fr; gap: 0 2rem; margin: 0 }
