.trail {
  display: flex;
  flex-wrap: wrap;
  gap: 0.6rem 0;
  margin: 0;
  padding: 0;
  list-style: none;
}

li { display: flex; align-items: flex-end; margin: 0 }
li:last-child { flex: 1 }

.word {
  padding: 0.3rem 0.75rem;
  border: 1px solid var(--line);
  border-radius: 1rem;
  background: rgb(255 255 255 / 0.07);
  font-family: var(--font-heading);
  line-height: 1.4rem;
  letter-spacing: 0.08em;
}

.nag { border-color: var(--worry); color: var(--worry); background: none }
.goal { border-color: var(--gold); color: var(--gold); box-shadow: 0 0 1.2rem rgb(255 223 142 / 0.25) }

.join {
  margin: 0 0.2rem 1rem;
  padding: 0 0.5rem;
  border-bottom: 2px var(--stroke) var(--tone);
  color: var(--tone);
  font-size: 0.78rem;
  text-align: center;
  white-space: nowrap;
}

.ahead { flex: 1; border-bottom: 1px dashed var(--line); color: var(--gold) }

.ways-in { display: block; margin: 0; padding-bottom: 0.75rem; border-bottom: 1px solid var(--line); font-size: 0.85rem; text-align: right }
dt, dd { display: inline; margin: 0; font: inherit }
dt { margin-right: 0.3em; color: var(--tone) }
dd { color: var(--faint) }

@media (max-width: 56rem) {
  .ways-in { text-align: left }
}
