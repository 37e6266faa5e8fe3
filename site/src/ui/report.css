.report { display: grid; grid-template-columns: minmax(0, 2fr) minmax(0, 3fr); align-items: center; gap: 1.5rem; padding: 1.25rem 1.5rem; }
.words { display: grid; gap: 0.75rem; }
h2 { font-size: 2.2rem; line-height: 1.1; outline: none; }
.summary { font-size: 1.1rem; }

svg { width: 100%; }
line { stroke: var(--rule); }
text { fill: var(--muted-foreground); font-size: 12px; }
.liters { text-anchor: end; }
.count { text-anchor: middle; }
.title { fill: var(--foreground); font-weight: 600; }

.timers { fill: none; stroke: var(--input); stroke-width: 1.5; stroke-dasharray: 4 4; }
.point text { dominant-baseline: central; paint-order: stroke; stroke: var(--paper); stroke-width: 4; stroke-linejoin: round; }
.on-left { text-anchor: end; }
.timed circle { fill: var(--input); }

.theirs { color: var(--success); }
.ours { color: var(--primary-text); }
.best { color: var(--foreground); }
.point line { stroke: currentColor; }
.theirs circle { fill: none; stroke: currentColor; stroke-width: 2; }
:is(.ours, .best) circle { fill: currentColor; }
:is(.ours, .theirs, .best) text { fill: currentColor; font-size: 14px; font-weight: 700; }

/* labels.stet leaves room for text of these sizes. */
@media (width < 48rem) {
  .report { grid-template-columns: minmax(0, 1fr); padding: 1rem; }
  text { font-size: 16px; }
  :is(.ours, .theirs, .best) text { font-size: 18px; }
}
