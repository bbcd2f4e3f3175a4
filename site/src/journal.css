.journal { width: min(58rem, 100vw - 1.5rem); max-width: none }
.blank { margin: 2rem 0; color: var(--faint); text-align: center }
section { margin: 0; padding: 0; border-bottom: 1px solid var(--line) }

.entry { display: flex; align-items: center; justify-content: start; gap: 1rem; width: 100%; padding: 0.7rem 0.5rem; text-align: left }
.entry:hover { background: rgb(255 255 255 / 0.05) }
.picture { font-size: 1.8rem }
strong { display: block; font: 1.05rem var(--font-heading); letter-spacing: 0.05em; overflow-wrap: anywhere }
small { color: var(--faint) }
.story { margin: 0.9rem 0.5rem; font: italic 1.1rem/1.5 var(--font-heading) }
.send { margin: 0 0.5rem 0.9rem }
