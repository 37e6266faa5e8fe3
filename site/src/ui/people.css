.figure { transition: translate 0.9s ease-in-out; animation: arrive 0.9s ease-out; }
.leaving { transition-duration: 3s; }
.leaving .facing { scale: -1 1; }

@keyframes arrive {
  from { opacity: 0; transform: translateX(-70px); }
}

text { fill: light-dark(#3b2c1c, #fff6e3); font-size: 11.5px; font-weight: 600; text-anchor: middle; }

.shadow { fill: #00000020; }
.legs { stroke: #4a3d36; stroke-width: 6; stroke-linecap: round; }
.arm { fill: none; stroke-width: 5; stroke-linecap: round; }
.head-0 { fill: #d9a177; }
.head-1 { fill: #8b5a3c; }
.head-2 { fill: #f2c9a6; }
.head-3 { fill: #b87b52; }
.eye, .hair { fill: #3d2a1e; }
.straw-hat { fill: #e9c46a; }

.crate rect { fill: #c8975a; stroke: #8a6032; }
.slats { stroke: #8a6032; }
.apples { stroke-width: 7; stroke-linecap: round; }

@media (width < 40rem) {
  text { display: none; }
}

@media (prefers-reduced-motion: reduce) {
  .figure { transition: none; animation: none; }
}
