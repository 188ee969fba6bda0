.tile hgroup { border-bottom: 2px solid var(--margin-line); padding-bottom: 0.5rem }
.tile hgroup p { margin: 0; min-height: 1lh }
.ruled { flex: 1; margin-top: -0.6rem }
.ruled .hers { font-size: 1.05rem }
.ruled .figure { color: var(--tone); font-size: 0.8rem }
.amount { display: grid; justify-items: end; white-space: nowrap }
.amount small { font-size: 0.75rem; line-height: 1.2 }
.contested { color: var(--dispute) }

.ruled p {
  display: flex;
  align-items: baseline;
  justify-content: space-between;
  gap: 0.5rem;
  margin: 0;
  padding: 0.4rem 0 0.15rem;
  border-bottom: 1px solid var(--ruling);
}

.tile footer { display: flex; align-items: center; justify-content: space-between; gap: 1rem }
.measures, .dots { display: flex; flex-wrap: wrap; gap: 0.25rem }
.progress { display: grid; justify-items: end; gap: 0.2rem; color: var(--muted-foreground); white-space: nowrap }
.dots i { width: 0.7rem; height: 0.7rem; border-radius: 50%; border: 1.5px solid var(--tone) }
.dots [data-tone=close] { background: var(--tone) }
.dots [data-tone=narrowing] { background: linear-gradient(transparent 50%, var(--tone) 50%) }
.dots [data-tone=disputed] { background: var(--tone); border-radius: 1px; rotate: 45deg; scale: 0.85 }

.toolbar { justify-content: space-between; gap: 0.75rem 1.5rem }
.toolbar :global(p) { margin: 0 }
.search { flex: 0 1 24rem }
mark { background: light-dark(#fbe7a1, #5d4d14); color: inherit; padding: 0; border-radius: 2px }
