.lanes { display: grid; min-height: 17rem; grid-template-columns: repeat(3, minmax(0, 1fr)); gap: 0.75rem; outline: none }

.lane {
  display: flex;
  flex-direction: column;
  gap: 0.6rem;
  padding: 0.75rem min(0.7vw, 0.75rem);
  border-top: 2px var(--stroke) var(--tone);
  background: linear-gradient(color-mix(in srgb, var(--tone) 9%, transparent), transparent);
}

.resting { border-color: var(--line); background: none; --tone: var(--faint) }

h3 {
  display: flex;
  align-items: center;
  justify-content: center;
  gap: 0.4rem;
  color: var(--tone);
  font: 600 0.9rem var(--font-sans);
}

h3 :global(svg) { width: 1.1rem; height: 1.1rem }
p { margin-top: 2rem; color: var(--faint); font-size: 0.9rem; font-style: italic; text-align: center }
.more { align-self: center; color: var(--faint); font-size: 0.85rem }
.thoughts { display: grid; grid-template-columns: repeat(2, minmax(0, 1fr)); gap: 0.5rem }

.thought {
  display: flex;
  flex-direction: column;
  align-items: center;
  justify-content: center;
  gap: 0;
  min-height: 3.5rem;
  padding: 0.3rem 0.4rem;
  border: 1px solid transparent;
  border-radius: 1.4rem;
  background: color-mix(in srgb, var(--tone) 12%, var(--panel));
  text-align: center;
  transition: background 0.2s, border-color 0.2s;
  animation: arrive 0.7s backwards;
}

.thought:nth-child(3n + 2) { animation-delay: 0.12s }
.thought:nth-child(3n) { animation-delay: 0.24s }
.thought:hover { border-color: var(--tone); background: color-mix(in srgb, var(--tone) 22%, var(--panel)) }
.thought span { font: 500 clamp(0.85rem, 1.35vw, 1.05rem)/1.3 var(--font-heading); letter-spacing: 0.06em; white-space: nowrap }
.thought small { color: var(--faint); font-size: 0.7rem; line-height: 1.15 }
.thought:hover small { color: var(--ink) }
.hinted { border-color: white; box-shadow: 0 0 1rem rgb(255 255 255 / 0.4) }
.dream { border-color: var(--gold); color: var(--gold); box-shadow: 0 0 1.4rem rgb(255 223 142 / 0.45) }

@keyframes arrive { from { opacity: 0; translate: 0 0.6rem } }

@media (max-width: 40rem) {
  .lanes { min-height: 0; grid-template-columns: 1fr; align-content: start; gap: 0.25rem }
  .lane { padding-inline: 0.25rem }
  .thought span { font-size: 1rem }
  .thoughts { grid-template-columns: repeat(3, minmax(0, 1fr)) }
  p { margin: 0 }
}
