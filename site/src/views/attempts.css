h3, p { margin: 0 }
.remark { white-space: pre-wrap }
ul { margin-top: 0.6rem }

.trial {
  display: grid;
  grid-template-columns: minmax(0, 2fr) 5rem minmax(0, 3fr);
  align-items: baseline;
  gap: 0.2rem 1.5rem;
  margin: 0;
  padding: 0.5rem 0;
  border-top: 1px solid var(--ruling);
}

.trial:last-child { padding-bottom: 0 }
.trial .hers { font-size: 1.1rem }
.figure { text-align: end }
.tastings { display: grid; gap: 0.3rem }

@media (width < 48rem) {
  .trial { grid-template-columns: minmax(0, 1fr) auto }
  .tastings { grid-column: 1 / -1 }
}
