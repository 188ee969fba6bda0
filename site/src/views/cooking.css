.top { justify-content: space-between; align-items: end }

.trial-row {
  display: grid;
  grid-template-columns: minmax(0, 2fr) minmax(0, 3fr);
  gap: 0.75rem 1.5rem;
  padding: 0.9rem 0;
  border-bottom: 1px solid var(--ruling);
}

.trial-row:first-child { border-top: 2px solid var(--margin-line) }
.weight p { margin: 0 0 0.4rem }
.weight :global(.input) { width: 8rem; flex: none }
.verdicts { --gap: 0.4rem; display: grid; gap: 0.5rem; align-content: end }
.verdicts [data-tone] { color: var(--tone) }
.tasting-row { display: grid; grid-template-columns: 8rem 8rem minmax(0, 1fr) auto; gap: 0.4rem }

@media (width < 56rem) {
  .trial-row { grid-template-columns: minmax(0, 1fr) }
  .verdicts .eyebrow { width: 100% }
  .tasting-row { grid-template-columns: minmax(0, 1fr) minmax(0, 1fr) auto }
  .said { grid-row: 2; grid-column: 1 / 3 }
}
