.picker { display: grid; grid-template-columns: auto minmax(0, 1fr); align-items: start; gap: 0.75rem }
.picker strong { align-self: center; font-size: 1.1rem; overflow-wrap: anywhere }
