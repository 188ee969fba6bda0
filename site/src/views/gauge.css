.gauge {
  position: relative;
  height: 1.4rem;
  background: linear-gradient(var(--edge), var(--edge)) 0 0.25rem / 100% 2px no-repeat;
}

.band { position: absolute; min-width: 3px; border-radius: 3px; background: var(--tone); transition: left 0.4s, right 0.4s }
.band.no-floor { background: linear-gradient(to left, var(--tone), transparent) }
.band.no-ceiling { background: linear-gradient(to right, var(--tone), transparent) }
.gauge .band { top: 0; height: 0.65rem }

/* A weight that was too little or too much points toward the answer. */
.tried { position: absolute; bottom: 0; width: 0.55rem; height: 0.55rem; translate: -50%; border-radius: 50%; background: var(--tone) }
.tried[data-tone=too_little] { border-radius: 0; clip-path: polygon(0 0, 100% 50%, 0 100%) }
.tried[data-tone=too_much] { border-radius: 0; clip-path: polygon(100% 0, 0 50%, 100% 100%) }
.tried[data-tone=weighed] { border-radius: 0 }

.legend { display: flex; flex-wrap: wrap; justify-content: end; gap: 0 1rem; max-width: none; margin: 0.6rem 0 0; font-size: 0.8rem }
.legend .tried { position: static; display: inline-block }
