.rung { display: grid; grid-template-columns: minmax(0, 4fr) minmax(0, 5fr) 8.5rem; column-gap: 1.5rem }
.rung + .rung { border-top: 1px solid var(--ruling) }
.rung > :global(.note) { padding: 0.55rem 0 }
.ruler, .track { position: relative; min-height: 1.6rem }
.ruler small { position: absolute; bottom: 0.2rem; translate: -50%; color: var(--muted-foreground) }
.track { border-inline: 1px solid var(--ruling) }
.rung .strip { inset-block: -1px 0; border-radius: 0; opacity: 0.2 }
.allowed { top: calc(50% - 0.3rem); height: 0.6rem }
.set-aside .allowed { opacity: 0.25 }
.set-aside :global(.claim) { text-decoration: line-through }
.actions { display: flex; align-items: center; justify-content: end }

@media (width < 48rem) {
  .rung { grid-template-columns: minmax(0, 1fr) auto; column-gap: 0.25rem }

  /* The ruler's figures stay apart and inside the card, even with six digits. */
  .ruler, .track { grid-area: 2 / 1 / 3 / 3; margin-inline-end: 0.5rem }
  .ruler small { font-size: 0.7rem }
}
