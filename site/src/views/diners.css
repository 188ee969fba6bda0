.picker { display: flex; flex-wrap: wrap; align-items: start; gap: 0.4rem 0.75rem }
.picker strong { align-self: center; font-size: 1.1rem; overflow-wrap: anywhere }
.for-whom { display: flex; align-items: center; gap: 0.5rem; max-width: none }
.for-whom :global(svg) { flex: none; color: var(--primary-text) }

/* Two columns of rows that are tall enough for a thumb put a dozen people on a phone's screen. */
:global(.diners) { width: min(22rem, 100vw - 2rem) }
.nobody { margin: 0.4rem 0.6rem }
.people { columns: 2; column-gap: 0.25rem }

:global(.diners button) {
  width: 100%;
  height: auto;
  min-height: 44px;
  margin-bottom: 0.2rem;
  white-space: normal;
  overflow-wrap: anywhere;
  break-inside: avoid;
}

:global(.diners button::after) { flex: none }
:global(.diners [aria-checked=true]) { color: var(--primary-text); background: color-mix(in srgb, var(--primary) 12%, transparent) }
