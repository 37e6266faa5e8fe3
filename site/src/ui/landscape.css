.sky-high { stop-color: light-dark(#a9d3e4, #3d5a72); }
.sky-low { stop-color: light-dark(#fdf0d2, #b49c7c); }
.evening { fill: #ff8a3c; }
.sun { fill: #ffd45e; }
.clouds { fill: #fff; opacity: 0.75; }
.far-hills { fill: light-dark(#c9d5a4, #7b8a66); }
.near-hills { fill: light-dark(#b2c682, #67794c); }
.grass { fill: light-dark(#9db768, #56693b); }
.track { fill: light-dark(#dcc596, #8d7955); }

.tree { fill: light-dark(#83a758, #4c6a38); }
.turning { fill: light-dark(#d2ac52, #94742f); }
.trunk { fill: #8a6a48; }
.fruit { stroke: #cc4a36; stroke-width: 5; stroke-linecap: round; }
