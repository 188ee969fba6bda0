.card-top {
  display: flex;
  flex-wrap: wrap;
  align-items: center;
  justify-content: space-between;
  gap: 0.75rem;
  padding-bottom: 0.8rem;
  border-bottom: 2px solid var(--margin-line);
}

.lines, .card-top h2 { margin: 0 }

.line {
  --picture-size: 2.8rem;
  display: grid;
  grid-template-columns: var(--picture-size) minmax(0, 5fr) minmax(0, 4fr) 10.5rem;
  align-items: center;
  gap: 0.4rem 1.25rem;
  margin: 0;
  padding: 0.65rem 0;
  border-bottom: 1px solid var(--ruling);
}

.scaled { margin: 0.5rem 0 0 }
.line p { margin: 0 }
.words { grid-column: 2 }
p.words { grid-column: 2 / -1 }
.known { --gap: 0.2rem 0.6rem; display: grid; gap: 0.4rem }
.others { color: var(--dispute); font-size: 0.85rem; font-weight: 600; padding-block: 0.3rem }
.range { font-weight: 600 }
.next { display: grid; text-align: end }
.next strong { font-family: var(--font-heading); font-size: 1.6rem; line-height: 1.15 }
.method-title { margin-top: 1.75rem }
.method { margin: 0.5rem 0 0; line-height: 1.8 }

@media (width < 48rem) {
  .line { --picture-size: 2.2rem; grid-template-columns: var(--picture-size) minmax(0, 1fr); column-gap: 0.75rem }
  .known, .next { grid-column: 2 }
  .next { display: flex; flex-wrap: wrap; align-items: baseline; gap: 0 0.6rem; text-align: start }
  .other-weights { width: 100% }
}
