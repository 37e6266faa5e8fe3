text { fill: #3b2c1c; font-size: 11.5px; font-weight: 600; font-variant-numeric: tabular-nums; text-anchor: middle; }
.note { fill: light-dark(#3b2c1c, #fff6e3); }

.hitch, .legs { fill: none; stroke: #55504b; stroke-width: 4; stroke-linejoin: round; }
.deck { fill: #6b4a2f; }
.wheel { fill: #322d2a; }
.steel { fill: #c3c7c8; stroke: #7e8486; }
.painted { fill: #2f5d4a; stroke: #1f4033; }

.pipe, .stream { fill: none; stroke-linejoin: round; }
.pipe { stroke: light-dark(#868c8e, #3f4547); stroke-width: 7; }
.valve { fill: #b23a1e; stroke: #fff6e3; stroke-width: 2; }
.stream { stroke: #ffc64d; stroke-width: 4; stroke-linecap: round; stroke-dasharray: 7 7; animation: flow 0.5s linear infinite; }
.hot { stroke: #ffa14d; }
.cool { stroke: #9fe0ff; }
.drips { stroke: #e0921c; stroke-width: 2.5; stroke-dasharray: 3 11; }

.frame { fill: none; stroke: #b23a1e; stroke-width: 10; stroke-linejoin: round; }
.plate { fill: #6b4a2f; }
.cloth { fill: #ecd39c; stroke: #c9a45c; }
.spent { fill: #b58a54; }
.rack { stroke: #8a6032; stroke-width: 2; }

.glass { fill: #f4f6f3; stroke: #7e8486; stroke-width: 2; }
.name { fill: #fff; }
.clean { fill: #6d7375; font-weight: 400; }

.pasteurizer { --heat: #ffa14d; }
.too-cool { --heat: #8fd6fa; }
.window { fill: #17120f; }
.temperature { fill: var(--heat); font-size: 13px; }
.coil { fill: none; stroke: var(--heat); stroke-width: 3; }
.thermometer { stroke: #17120f; stroke-width: 7; stroke-linecap: round; }
.mercury { stroke: var(--heat); stroke-width: 4; stroke-linecap: round; }
.safe-mark { stroke: #fff; stroke-width: 1.5; }
.flame { fill: #ffc24b; transform-box: fill-box; transform-origin: bottom; animation: flicker 0.3s infinite alternate; }

.box rect { fill: #f3e2bd; stroke: #9a7646; }
.jug { stroke: #7a5426; stroke-linejoin: round; }

@keyframes flow { to { stroke-dashoffset: -14; } }
@keyframes flicker { to { scale: 0.9 0.75; } }

:global(.stopped) .stream, :global(.stopped) .flame { animation-play-state: paused; }

/* A phone only has room to say, in letters that can be read, what the pasteurizer is doing. */
@media (width < 40rem) {
  text:not(.heat) { display: none; }
  .heat { font-size: 26px; paint-order: stroke; stroke: light-dark(#fff6e3, #3b2c1c); stroke-width: 6; stroke-linejoin: round; }
}

@media (prefers-reduced-motion: reduce) {
  .stream, .flame { animation: none; }
}
