.masthead { display: flex; flex-wrap: wrap; align-items: center; gap: 0 1rem }
h1 { font-size: 1.6rem; font-style: italic }
.night-number { color: var(--faint) }
nav { display: flex; gap: 0.25rem; margin-left: auto }
button { color: var(--faint) }

@media (max-width: 56rem) {
  .masthead { gap: 0 0.5rem }
  h1 { font-size: 1.15rem }
  nav { gap: 0 }
  button { padding-inline: 0.55rem }
}
