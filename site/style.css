@import "stet/look";

@palette { color: #8f8cf5 }

:root {
  --radius: 12px;
  --font-heading: "Iowan Old Style", "Palatino Linotype", Palatino, Georgia, "Liberation Serif", serif;
  --ink: #eeeaff;
  --faint: #aeb0dd;
  --line: rgb(174 176 221 / 0.2);
  --panel: #1c2052;
  --gold: #ffdf8e;
  --worry: #ff9488;
  background: #0d1030;
}

/* Each kind of link has its own color and stroke, wherever it's shown. */
.letter { --tone: #86e8cf; --stroke: dashed }
.rhyme { --tone: #f3b0f0; --stroke: solid }
.category { --tone: #9ccaff; --stroke: dotted }

body {
  min-height: 100dvh;
  color: var(--ink);
  background:
    radial-gradient(70rem 40rem at 85% -10%, #2b2668, transparent),
    linear-gradient(#0d1030, #151541);
}

h1, h2, h3 { margin: 0; font-family: var(--font-heading); font-weight: 500 }
p { margin: 0 }

/* Stet's own notices are dark on light, so their buttons can't have this fill. */
button:not(.primary, .ghost, .link, .plain, :where(#notices *)) { border-color: var(--line); background: #2c3072 }
button:not(.primary, .ghost, .link, .plain, :where(#notices *)):hover { background: #393d88 }

button.ghost:hover { background: rgb(255 255 255 / 0.07) }

dialog, .toast { border-color: var(--line); color: var(--ink); background: var(--panel) }
dialog::backdrop { background: rgb(6 7 28 / 0.7) }
dialog h2 { font: italic 500 1.7rem var(--font-heading); outline: none }

.page {
  display: flex;
  flex-direction: column;
  gap: 1rem;
  max-width: 82rem;
  min-height: 100dvh;
  margin: 0 auto;
  padding: 1rem 1.5rem 1.5rem;
  color: inherit;
  background: none;
}

.awake { display: grid; flex: 1; grid-template-columns: min(30%, 25rem) minmax(0, 1fr); gap: min(2.5vw, 2rem) }
.bedside { display: flex; flex-direction: column; justify-content: space-between; gap: 1rem; align-self: start; min-height: min(44rem, 100dvh - 6.5rem) }

@media (max-width: 56rem) {
  .page { gap: 0.5rem; padding: 0.75rem }
  .awake { grid-template: auto 1fr / minmax(0, 1fr); gap: 0.5rem }
  .bedside { display: grid; grid-template-columns: 1fr min(38vw, 14rem); align-items: center; gap: 0.25rem; min-height: 0 }
}

@media (prefers-reduced-motion: reduce) {
  *, ::before, ::after { animation: none !important; transition: none !important }
}
