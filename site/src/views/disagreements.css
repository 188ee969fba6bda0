.disagreement {
  background: var(--dispute-wash);
  border: 1px solid var(--margin-line);
  border-radius: var(--radius);
  padding: clamp(0.6rem, 2.5vw, 1.4rem);
}

.disagreement h2, .disagreement h2 a { color: var(--dispute); margin: 0 }
.disagreement > p { margin: 0.3rem 0 1rem; max-width: 44rem }
.disagreement > .whose { margin-bottom: 0; font-weight: 600 }

/* The sides stay beside each other even on a phone, and scroll if there are many. */
.sides { display: grid; grid-auto-flow: column; grid-auto-columns: minmax(min-content, 1fr); gap: clamp(0.5rem, 2vw, 1.5rem); overflow-x: auto }
.side-column { min-width: 9.5rem }
.side-column h3 { font-family: var(--font-heading); font-size: 1.6rem; margin: 0 }
.side-column ul { display: grid; gap: 0.5rem; margin-top: 0.5rem }
.side-column > button { margin-top: 0.5rem }

.slip { display: flex; flex-wrap: wrap; align-items: start; justify-content: space-between; gap: 0.4rem; margin: 0; padding: 0.75rem; box-shadow: none }
.slip > :global(.note) { flex: 1 1 9rem }
.set-aside { grid-template-columns: repeat(auto-fill, minmax(min(26rem, 100%), 1fr)) }

@media (width < 48rem) {
  .slip { padding: 0.55rem }
}
