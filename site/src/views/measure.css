.portrait { --picture-size: clamp(5rem, 14vw, 8rem); flex: auto; min-width: 0; display: flex; flex-wrap: wrap; align-items: center; gap: 0 1.25rem }

/* A name goes under the picture sooner than have a word split. */
.portrait hgroup { flex: 1 1 min-content; min-width: 0 }
.portrait h1 { overflow-wrap: break-word }
.portrait p, .subject h2 { margin: 0 }
.portrait .story { font-family: var(--font-heading); font-style: italic; font-size: 1.1rem; white-space: pre-wrap }
.size { display: inline-block }

.uses li {
  display: grid;
  grid-template-columns: 11rem minmax(0, 1fr);
  align-items: baseline;
  gap: 0 1rem;
  margin: 0;
  padding: 0.35rem 0;
  border-top: 1px solid var(--ruling);
}

.uses li:first-child { border-top: 2px solid var(--margin-line) }
.uses .hers { font-size: 1.1rem }
.uses a { overflow-wrap: anywhere }

/* Where the ranges don't fit beside her words, they go underneath. */
.use { display: flex; flex-wrap: wrap; align-items: baseline; gap: 0 1rem }
.use strong { margin-inline-start: auto }

@media (width < 48rem) {
  .uses li { grid-template-columns: minmax(0, 1fr) }
}
