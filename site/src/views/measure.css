.portrait { --picture-size: clamp(5rem, 14vw, 8rem); flex: auto; display: flex; align-items: center; gap: 1.25rem }
.portrait p, .subject h2 { margin: 0 }
.portrait .story { font-family: var(--font-heading); font-style: italic; font-size: 1.1rem; white-space: pre-wrap }
.size { display: inline-block }

.uses li {
  display: grid;
  grid-template-columns: 11rem minmax(0, 1fr) auto;
  align-items: baseline;
  gap: 0 1rem;
  margin: 0;
  padding: 0.35rem 0;
  border-top: 1px solid var(--ruling);
}

.uses li:first-child { border-top: 2px solid var(--margin-line) }
.uses .hers { font-size: 1.1rem }

@media (width < 48rem) {
  .uses li { grid-template-columns: minmax(0, 1fr) auto }
  .uses a { grid-column: 1 / -1 }
}
