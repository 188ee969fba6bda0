.note { display: grid; gap: 0.15rem; min-width: 0; overflow-wrap: anywhere }
.claim { margin: 0 }
q { font-family: var(--font-heading); font-style: italic; font-size: 1.05rem; white-space: pre-wrap }
a { color: inherit }
