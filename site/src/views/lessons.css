.lessons { border-color: var(--right); background: color-mix(in srgb, var(--right) 7%, var(--paper)) }
h2 { margin: 0; color: var(--right) }
p { margin: 0.5rem 0 0; max-width: none }
small { display: block }
