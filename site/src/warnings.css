.outdated { display: grid; justify-items: center; gap: 1.25rem; max-width: 30rem; margin: auto; text-align: center }
h1 { font-size: 2.4rem; font-style: italic }
.outdated p { color: var(--faint) }
