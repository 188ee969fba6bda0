.hint { grid-column: 1 / -1; min-height: 1lh }
.left-out, .reminder { color: var(--much); overflow-wrap: anywhere }
