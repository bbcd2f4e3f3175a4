.mind {
  display: flex;
  flex-direction: column;
  gap: 0.75rem;
  min-width: 0;
  padding: 1.25rem 1.5rem;
  border-radius: 2rem;
  background: var(--panel);
}

.focus { display: grid; grid-template-columns: 1fr auto 1fr; align-items: center; gap: 0.5rem; margin-top: auto }
.focus button { justify-self: start; color: var(--faint) }
.focus .urged { color: var(--gold); box-shadow: 0 0 0 1px var(--gold), 0 0 1rem rgb(255 223 142 / 0.3) }
.focus button:last-child { justify-self: end }

.current { font-size: clamp(2.4rem, 4.6vw, 4rem); white-space: nowrap; line-height: 1; letter-spacing: 0.12em; text-align: center; text-shadow: 0 0 2rem #8f8cf5 }
.current.nag { color: var(--worry); text-shadow: none }
.current.nag.long { font-size: clamp(1.8rem, 3vw, 2.8rem); white-space: normal }
.current span { display: inline-block; animation: surface 0.6s backwards }
.current .letter { color: var(--tone) }
.note { margin-bottom: auto; color: var(--faint); font-size: 1.05rem; text-align: center }

.premise { max-width: 38rem; margin: auto auto 0; font: italic 1.25rem/1.4 var(--font-heading); text-align: center }
.premise + .focus { margin-top: 0 }
.aim { display: block; max-width: 40rem; margin: 0.5rem auto 0; font-size: 0.9rem }
.old-rule { color: var(--gold); font-size: 0.9rem; text-align: center }

@keyframes surface { from { opacity: 0; translate: 0 0.2em; filter: blur(6px) } }

@media (max-width: 40rem) {
  .mind { padding: 0.9rem 0.75rem; border-radius: 1.5rem }
  .focus { grid-template-columns: 1fr 1fr; margin-top: 0 }
  .current { grid-area: 2 / span 2; font-size: 2.6rem }
}
