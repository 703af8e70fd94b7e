.help { width: min(36rem, 100vw - 1.5rem); max-width: none }
h2 { outline: none; font: 700 1.5rem var(--font-heading) }
h3 { margin: 0.9rem 0 0.1rem; color: var(--gold); font-size: 1rem }
p { margin: 0 }
