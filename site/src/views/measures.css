.shelf { --picture-size: 7rem; grid-template-columns: repeat(auto-fill, minmax(15rem, 1fr)) }
.tile { align-items: center; text-align: center; gap: 0 }
.tile hgroup { width: 100%; padding-bottom: 0.6rem; border-bottom: 2px solid var(--margin-line) }
.tile hgroup p { margin: 0; min-height: 1lh }

/* Where the ranges don't fit beside a name, they go underneath. */
.holds {
  display: flex;
  flex-wrap: wrap;
  align-items: baseline;
  gap: 0.2rem 0.5rem;
  width: 100%;
  margin: 0;
  padding: 0.45rem 0;
  border-bottom: 1px solid var(--ruling);
  text-align: start;
}

.holds .tag { margin-inline-start: auto; white-space: normal }
