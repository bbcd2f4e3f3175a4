.asleep { display: grid; gap: 1rem; outline: none }
header { display: flex; flex-wrap: wrap; align-items: center; justify-content: space-between; gap: 0.75rem }
h2 { font-size: 2rem; font-style: italic }
em { color: var(--gold); font-style: normal; letter-spacing: 0.08em }

.afterword { display: grid; grid-template-columns: 12rem 1fr 17rem; align-items: center; gap: 2.5rem }
.story { font: italic 1.2rem/1.55 var(--font-heading) }
.verdict { color: var(--faint); text-align: center }

dl { display: flex; justify-content: space-evenly; margin: 0 0 0.75rem; text-align: center }
dt { color: var(--faint); font-size: 0.85rem; font-weight: 400 }
dd { margin: 0; font: 2.2rem/1.1 var(--font-heading) }

@media (max-width: 56rem) {
  h2 { font-size: 1.4rem }
  .afterword { grid-template-columns: 8rem 1fr; gap: 1rem }
  .story { grid-area: 1 / span 2; font-size: 1.1rem }
}
