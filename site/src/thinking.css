.mind {
  display: flex;
  flex-direction: column;
  gap: 0.75rem;
  min-width: 0;
  padding: 1.25rem 1.5rem;
  border-radius: 2rem;
  background: var(--panel);
}

.focus { display: grid; grid-template-columns: 1fr auto 1fr; align-items: center; gap: 0.5rem; margin-top: 0.75rem }
.focus button { justify-self: start; color: var(--faint) }
.focus button:last-child { justify-self: end }

.current { font-size: 3.6rem; line-height: 1; letter-spacing: 0.12em; text-align: center; text-shadow: 0 0 2rem #8f8cf5 }
.current.nag { color: var(--worry); text-shadow: none }
.current span { display: inline-block; animation: surface 0.6s backwards }
.current .letter { color: var(--tone) }
.note { color: var(--faint); text-align: center }

@keyframes surface { from { opacity: 0; translate: 0 0.2em; filter: blur(6px) } }
