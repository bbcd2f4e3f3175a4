.sleepless { outline: none; display: grid; gap: 1.25rem; max-width: 30rem; margin: auto; padding: 1.5rem 0; text-align: center }
h2 { margin-bottom: 0.5rem; font-size: 2.4rem; font-style: italic }
p { color: var(--faint) }
.row { justify-content: center }
