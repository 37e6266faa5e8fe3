// The colors that tell growers and their apples apart.
import colors { Color }
import ../apples { Variety }
import ../growers { Crowd }

// A grower's own color, and its darker shades.
pub data Shades { plain: Color, name_tag: Color, sleeve: Color, cap: Color }

const most_growers = Crowd.all.map(crowd => crowd.growers).max() else 0

// These are worked out as the page is built, so it carries no code for reading colors.
const shades_by_id = List.filled_by(most_growers, id => Shades {
  plain: shade(id, 44),
  name_tag: shade(id, 34),
  sleeve: shade(id, 33),
  cap: shade(id, 30),
})

// Growers who arrive one after another get hues that are far apart.
fn shade(grower_id: Int, lightness: Int) -> Color {
  hue = (205 + grower_id * 137) % 360
  colors.parse("hsl({hue} 48% {lightness}%)") else panic("that's how CSS writes a color")
}

pub fn of_grower(id: Int) -> Shades { shades_by_id[id] }

pub table skin(variety: Variety) -> Literal {
  :gravenstein    => "#e2672b"
  :mcintosh       => "#c4232f"
  :northern_spy   => "#d9463e"
  :granny_smith   => "#8cc03f"
  :dabinett       => "#a82c3b"
  :kingston_black => "#6e1a2e"
  :golden_russet  => "#cfa138"
}

pub table juice(variety: Variety) -> Literal {
  :gravenstein    => "#eeaa35"
  :mcintosh       => "#e6963f"
  :northern_spy   => "#f0b441"
  :granny_smith   => "#e3cb5c"
  :dabinett       => "#d38226"
  :kingston_black => "#b9631f"
  :golden_russet  => "#e0a21c"
}
