@import "stet/look";

@palette { color: #8f8cf5 }

:root {
  --radius: 12px;
  --font-heading: "Iowan Old Style", "Palatino Linotype", Palatino, Georgia, "Liberation Serif", serif;
  --ink: #eeeaff;
  --faint: #aeb0dd;
  --line: rgb(174 176 221 / 0.2);
  --panel: #1c2052;
  --gold: #ffdf8e;
  --worry: #ff9488;
  background: #0d1030;
}

/* Each kind of link has its own color and stroke, wherever it's shown. */
.letter { --tone: #86e8cf; --stroke: dashed }
.rhyme { --tone: #f3b0f0; --stroke: solid }
.category { --tone: #9ccaff; --stroke: dotted }

body {
  min-height: 100dvh;
  color: var(--ink);
  background:
    radial-gradient(70rem 40rem at 85% -10%, #2b2668, transparent),
    linear-gradient(#0d1030, #151541);
}

h1, h2, h3 { font-weight: 500 }

.page {
  display: flex;
  flex-direction: column;
  gap: 1rem;
  max-width: 82rem;
  min-height: 100dvh;
  margin: 0 auto;
  padding: 1rem 1.5rem 1.5rem;
}

.masthead { display: flex; flex-wrap: wrap; align-items: baseline; gap: 0.25rem 1rem }
.masthead h1 { font-size: 1.6rem; font-style: italic }
.night-number { color: var(--faint) }

.awake { display: grid; flex: 1; grid-template-columns: minmax(18rem, 25rem) 1fr; gap: 2rem }
.bedside { display: flex; flex-direction: column; gap: 1rem }

@media (prefers-reduced-motion: reduce) {
  *, ::before, ::after { animation: none !important; transition: none !important }
}
