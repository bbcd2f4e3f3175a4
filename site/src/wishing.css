.wish { width: min(26rem, 100vw - 1.5rem); max-width: none }
form { margin-top: 1rem }
input:not([type="radio"]), select { background-color: #11143a; font-size: 1.05rem }
#why-category { margin-top: 0.4rem; color: var(--faint); font-size: 0.9rem }
#wish-refusal { position: static; display: block; min-height: 1.4em; margin: 0; color: var(--gold); font-size: 0.9rem }
