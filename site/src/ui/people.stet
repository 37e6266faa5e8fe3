// The growers in the picture: the one at the press, those in line, and those who are leaving.
import ../apples { Variety }
import ../day { Day }
import ../growers { Grower }
import ../units { minutes }
import ./colors

const most_in_view = 7
const press_x = 440
const spacing = 54
const walk_home = minutes(3)

data Figure { key id: Int, grower: Grower, x: Int, crates: Int, is_leaving: Bool = false }

// Everyone is in one list, so that a grower who moves up is the same element, and glides there.
fn figures(day: Day) -> List<Figure> {
  var found = List<Figure>()
  if day.plant.batches.last() is some(batch) and (day.stage != :idle) {
    found.push(Figure {
      id: batch.grower.id,
      grower: batch.grower,
      x: press_x,
      crates: day.own_loads_to_come(),
    })
  }

  for place, grower in day.line.in_order(day.now) {
    if place == most_in_view { break }
    x = press_x - 18 - (place + 1) * spacing
    found.push(Figure { id: grower.id, grower, x, crates: grower.loads.size })
  }

  walking_off = day.line.sent_home.map(departure => (departure.grower, departure.at))
    + day.line.bookings.map(booking => (booking.grower, booking.made_at))
  for (grower, left_at) in walking_off {
    if day.now - left_at >= walk_home or day.is_over() { continue }
    found.push(Figure {
      id: grower.id,
      grower,
      x: -60,
      crates: grower.loads.size,
      is_leaving: true,
    })
  }

  found.sorted_by(figure => figure.id)
}

pub view People(day: Day) {
  live out_of_view = day.line.in_order(day.now).size - most_in_view

  for figure in figures(day) {
    <g class="figure" class.leaving={figure.is_leaving} style.translate="{figure.x}px 228px">
      <g class="facing">
        <Person id={figure.id}/>
        for level in 0..figure.crates { <Crate level={level} variety={figure.grower.variety}/> }
      </g>
      <text y="15" x="6">{figure.grower.name}</text>
    </g>
  }
  if @out_of_view > 0 {
    <text class="more" x="34" y="140">"+{@out_of_view} more"</text>
  }
}

view Person(id: Int) {
  <g transform="translate(-6 0) scale({0.94 + F64(id % 4) * 0.04})">
    <ellipse class="shadow" cx="8" rx="24" ry="3"/>
    <path class="legs" d="M-4-24V-2M4-24V-2"/>
    <path d="M-10-20v-20a10 9 0 0 1 20 0v20z" fill="{colors.of_grower(id).plain}"/>
    <path class="arm" d="M0-41q2 9 9 12" stroke="{colors.of_grower(id).sleeve}"/>
    <circle class="head-{id % 4}" cy="-56" r="8"/>
    <circle class="eye" cx="4" cy="-56" r="1"/>
    match id % 3 {
      0 => <path class="straw-hat" d="M-13-59h26l-6-3l-2-6h-10l-2 6z"/>
      1 => <path d="M-8-58a8 8 0 0 1 16-2l6 2z" fill="{colors.of_grower(id).cap}"/>
      else => <path class="hair" d="M8-59a8.5 8.5 0 0 0-17 2l-1 10q8-1 8-11z"/>
    }
  </g>
}

view Crate(level: Int, variety: Variety) {
  <g class="crate" transform="translate(7 {-15 * level})">
    <path class="apples" d="M4-12h.1M10-13h.1M16-12h.1" stroke={colors.skin(variety)}/>
    <rect y="-11" width="20" height="11" rx="1"/>
    <path class="slats" d="M0-5.5h20"/>
  </g>
}
