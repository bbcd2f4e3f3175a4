.invitation { width: min(26rem, 100vw - 1.5rem); max-width: none }
p { margin: 0.8rem 0 }
strong { font: 500 1.1rem var(--font-heading); letter-spacing: 0.08em }
.worry { color: var(--worry) }
.dream { color: var(--gold) }
