.help { width: min(38rem, 100vw - 1.5rem); max-width: none }
p, details { margin: 0.8rem 0 0 }
.warning-words { color: var(--worry) }

.kinds { display: grid; grid-template-columns: repeat(auto-fit, minmax(9rem, 1fr)); gap: 0.5rem; margin: 1rem 0; padding: 0 }
li { display: grid; justify-items: center; gap: 0.2rem; margin: 0; padding: 0.7rem; border-top: 2px var(--stroke) var(--tone); background: rgb(255 255 255 / 0.05) }
li strong, li :global(svg) { color: var(--tone) }

dl { display: block }
dt { margin-top: 0.6rem; color: var(--ink); font-weight: 600 }
dd { margin: 0; color: var(--faint) }
