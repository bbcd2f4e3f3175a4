.worries h2 {
  margin-bottom: 0.6rem;
  color: var(--worry);
  font: 600 0.75rem var(--font-sans);
  letter-spacing: 0.1em;
  text-transform: uppercase;
}

ul {
  display: grid;
  grid-template-columns: repeat(auto-fill, minmax(min(9.5rem, 48%), 1fr));
  gap: 0.4rem;
  margin: 0;
  padding: 0;
  list-style: none;
}

li { display: flex; align-items: center; gap: 0.5rem; margin: 0; padding: 0.3rem; border-radius: 1rem }
li.stirred { background: rgb(255 148 136 / 0.14) }
strong { font: 500 clamp(1rem, 1.6vw, 1.25rem)/1.2 var(--font-heading); letter-spacing: 0.08em }
li strong { display: block; white-space: nowrap; color: var(--worry) }
li.long { grid-column: span 2 }
.long strong { white-space: normal; overflow-wrap: anywhere }
small { display: block; color: var(--faint); font-size: 0.78rem; line-height: 1.2 }

.scribble { flex: none; width: clamp(2rem, 3.6vw, 3rem); overflow: visible; animation: fret 5s ease-in-out infinite alternate }
li:nth-child(even) .scribble { animation-duration: 3.7s; animation-direction: alternate-reverse }
.stirred .scribble { animation-duration: 0.5s }

.scribble path {
  fill: none;
  stroke: var(--worry);
  stroke-width: 1.1;
  stroke-dasharray: 1;
  animation: scrawl 1.2s ease-out;
}

.jolt {
  display: grid;
  gap: 0.5rem;
  padding: 0.8rem 1.25rem;
  border: 1px solid var(--worry);
  border-radius: 1.25rem;
  background: #3a1d47;
  text-align: center;
  animation: shudder 0.5s;
  scroll-margin: 0.75rem;
}

.jolt h2 { color: var(--worry); font-size: 1.4rem; font-style: italic }
.aftermath { font-size: 0.92rem }
.connection { display: flex; align-items: center; justify-content: center; gap: 0.6rem }
.connection strong { padding: 0.3rem 0.8rem; border: 1px solid var(--ink); border-radius: 1rem }
.connection .cause { border-color: var(--worry); color: var(--worry) }

/* The connection is written over a jagged line. */
.wire {
  padding: 0 0.75rem 0.7rem;
  background: url(/zigzag.svg) repeat-x bottom / 14px 8px;
  font-size: 0.92rem;
}

@keyframes fret { from { rotate: -9deg } to { rotate: 9deg } }
@keyframes scrawl { from { stroke-dashoffset: 1 } }
@keyframes shudder { 15%, 55% { translate: -8px } 35%, 75% { translate: 7px } }

@media (max-width: 56rem) {
  ul { grid-template-columns: repeat(auto-fill, minmax(min(5.8rem, 48%), 1fr)); gap: 0.1rem }
  li { gap: 0.25rem; padding: 0.2rem 0 }
  li strong { font-size: 0.9rem; letter-spacing: 0.04em }
  .scribble { width: 1.5rem }
  .jolt { padding-inline: 0.6rem }
  .connection.long { flex-direction: column; gap: 0.3rem }
  .wire { padding-inline: 0.2rem }
}
