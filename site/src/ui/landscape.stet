// The orchard behind the press, with a sun that crosses it as the day goes by.
import ../growers { closing_time }

pub view Landscape(now: Int) {
  live progress = min(F64(now) / F64(closing_time), 1.08)
  live sun_height = 62.0 - 34.0 * (@progress * 3.14).sin()

  <defs>
    <linearGradient id="sky" x2="0" y2="1">
      <stop class="sky-high" offset="0"/>
      <stop class="sky-low" offset="0.8"/>
    </linearGradient>
  </defs>
  <rect width="1200" height="250" fill="url(#sky)"/>
  <rect class="evening" width="1200" height="250" opacity={(@progress.powi(4) * 0.25).round_to(2)}/>
  <g class="sun" transform="translate({(70.0 + @progress * 1020.0).round()} {@sun_height.round()})">
    <circle r="28" opacity="0.3"/>
    <circle r="18"/>
  </g>
  <g class="clouds" transform="translate({(@progress * 90.0).round()} 0)">
    <path d="M150 52a13 13 0 0 1 16-15a20 20 0 0 1 38 0a13 13 0 0 1 16 15z"/>
    <path d="M330 80a10 10 0 0 1 12-12a15 15 0 0 1 29 0a10 10 0 0 1 12 12z"/>
    <path d="M1040 84a10 10 0 0 1 12-12a15 15 0 0 1 29 0a10 10 0 0 1 12 12z"/>
  </g>
  <path class="far-hills" d="M0 130Q140 84 300 122T640 118T960 112T1200 108V250H0z"/>
  <path class="near-hills" d="M0 160Q200 128 420 156T820 158T1200 146V250H0z"/>
  for place, x in [36, 122, 214, 300, 388, 1128, 1186] key place {
    <Tree x={x} y={158 + place % 2 * 7} is_turning={place % 3 == 1}/>
  }
  <rect class="grass" y="196" width="1200" height="54"/>
  <path class="track" d="M0 216Q300 208 600 214T1200 212V243Q900 247 600 244T0 244z"/>
}

view Tree(x: Int, y: Int, is_turning: Bool) {
  <g class="tree" class.turning={is_turning} transform="translate({x} {y})">
    <path class="trunk" d="M-3 0l1-24h4l1 24z"/>
    <circle cx="-12" cy="-28" r="14"/>
    <circle cx="12" cy="-28" r="14"/>
    <circle cy="-40" r="17"/>
    <path class="fruit" d="M-14-28h.1M-3-45h.1M8-36h.1M15-24h.1M-2-27h.1"/>
  </g>
}
