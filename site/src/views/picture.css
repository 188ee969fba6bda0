.picture {
  width: var(--picture-size, 2.2rem);
  height: var(--picture-size, 2.2rem);
  flex: none;
  fill: none;
  stroke: currentColor;
  stroke-width: 2.2;
  stroke-linecap: round;
  stroke-linejoin: round;
}

.solid { fill: currentColor }
.pale { fill: color-mix(in srgb, currentColor 14%, #fffdf8) }
.glaze { stroke: #fffdf8; stroke-width: 1.8 }
.leaf { fill: #9cc58a; stroke: #4c8a63 }
.grains { stroke-width: 4 }
