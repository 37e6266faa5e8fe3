.flow-chart { display: grid; align-content: center; gap: 0.25rem; min-height: 17.5rem; margin: 0; }

figcaption { display: flex; flex-wrap: wrap; justify-content: space-between; gap: 0 1rem; margin: 0; color: var(--muted-foreground); }
figcaption strong { color: var(--foreground); }

.welcome { display: grid; justify-items: start; gap: 0.7rem; max-width: 26rem; }
.welcome h3 { color: var(--flow); font-size: 1.25rem; }

svg { width: 100%; }
text { fill: var(--muted-foreground); font-size: 12px; }
.grid { stroke: #ffffff12; }
.axis { stroke: #ffffff44; }

.reading, .key-reading { fill: #fff3d9; }
.juice { fill: var(--flow); opacity: 0.2; }
.fit, .key-fit { fill: none; stroke: var(--flow); stroke-width: 2.5; stroke-linejoin: round; }
.forecast { stroke-width: 1.75; stroke-dasharray: 5 5; }
.past :is(.reading, .fit) { opacity: 0.45; }

.bar, .key-bar { stroke: var(--bar); stroke-width: 2; }
.stop { fill: #221c17; stroke: var(--bar); stroke-width: 2.5; }
.stop-line { stroke: var(--bar); }
.stop-label { fill: var(--bar); font-weight: 600; }

@media (width < 40rem) {
  .flow-chart { min-height: 13rem; }
  text { font-size: 14px; }
}
