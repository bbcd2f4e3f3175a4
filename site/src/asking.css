.word-field {
  display: flex;
  flex-flow: row wrap;
  justify-content: center;
  gap: 0.4rem 0.5rem;
  width: 100%;
  max-width: 36rem;
  margin: 0 auto;
}

input, button { height: 2.75rem; border-radius: 1.5rem }
input { flex: 1 1 11rem; width: auto; min-width: 0; padding: 0 1.1rem; background: #11143a; font-size: 1.05rem }
button { padding: 0 1.2rem }

#refusal { position: static; display: block; flex-basis: 100%; min-height: 1.4em; margin: 0; color: var(--gold); font-size: 0.9rem; text-align: center }
