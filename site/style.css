@import "stet/look";

@palette { color: #8f8cf5 }

:root {
  --radius: 12px;
  --font-heading: "Iowan Old Style", "Palatino Linotype", Palatino, Georgia, "Liberation Serif", serif;
  --ink: #eeeaff;
  --faint: #aeb0dd;
  --line: rgb(174 176 221 / 0.2);
  --panel: #1c2052;
  --gold: #ffdf8e;
  --worry: #ff9488;
  background: #0d1030;
}

/* Each kind of link has its own color and stroke, wherever it's shown. */
.letter { --tone: #86e8cf; --stroke: dashed }
.rhyme { --tone: #f3b0f0; --stroke: solid }
.category { --tone: #9ccaff; --stroke: dotted }

body {
  min-height: 100dvh;
  color: var(--ink);
  background:
    radial-gradient(70rem 40rem at 85% -10%, #2b2668, transparent),
    linear-gradient(#0d1030, #151541);
}

h1, h2, h3 { font-weight: 500 }

.page {
  display: flex;
  flex-direction: column;
  gap: 1rem;
  max-width: 82rem;
  min-height: 100dvh;
  margin: 0 auto;
  padding: 1rem 1.5rem 1.5rem;
}

.masthead { display: flex; flex-wrap: wrap; align-items: baseline; gap: 0.25rem 1rem }
.masthead h1 { font-size: 1.6rem; font-style: italic }
.night-number { color: var(--faint) }

.mind {
  display: flex;
  flex-direction: column;
  gap: 0.75rem;
  padding: 1.25rem 1.5rem;
  border-radius: 2rem;
  background: var(--panel);
}

.current { font-size: 3.6rem; line-height: 1; letter-spacing: 0.14em; text-align: center }
.note { color: var(--faint); text-align: center }

@media (prefers-reduced-motion: reduce) {
  *, ::before, ::after { animation: none !important; transition: none !important }
}
