.shapes { --picture-size: 3rem; display: grid; grid-template-columns: repeat(4, 1fr); gap: 0.4rem }

.shapes button {
  display: grid;
  justify-content: center;
  justify-items: center;
  padding: 0.3rem;
  border: 2px solid transparent;
  border-radius: var(--radius);
  font-size: 0.8rem;
}

.shapes [aria-pressed=true] { border-color: var(--primary) }
