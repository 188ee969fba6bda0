h2 { margin: 0.5rem 0 0; padding-bottom: 0.5rem; border-bottom: 2px solid var(--margin-line) }

.line-fields {
  flex: 1;
  min-width: 0;
  display: grid;
  grid-template-columns: minmax(0, 1fr) 5.5rem 10rem 10rem auto;
  align-items: end;
  gap: 0.25rem 0.5rem;
}

.line-fields label { font-size: 0.8rem; color: var(--muted-foreground) }
.line-fields input { width: 100% }
.line-fields :global(input:not(.hers)) { font-size: 1rem }

@media (width < 56rem) {
  .line-fields { grid-template-columns: 5rem minmax(0, 1fr) auto }
  .words { grid-column: 1 / -1 }
  .measure { grid-column: 2 / -1 }
  .ingredient { grid-column: 1 / 3 }
}
