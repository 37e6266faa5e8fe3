// The colors that tell growers and their apples apart.
import ../apples { Variety }

// Growers who arrive one after another get hues that are far apart.
pub fn hue(grower_id: Int) -> Int { (205 + grower_id * 137) % 360 }

pub table skin(variety: Variety) -> Literal {
  :gravenstein    => "#e2672b"
  :mcintosh       => "#c4232f"
  :northern_spy   => "#d9463e"
  :granny_smith   => "#8cc03f"
  :dabinett       => "#a82c3b"
  :kingston_black => "#6e1a2e"
  :golden_russet  => "#cfa138"
}

pub table juice(variety: Variety) -> Literal {
  :gravenstein    => "#eeaa35"
  :mcintosh       => "#e6963f"
  :northern_spy   => "#f0b441"
  :granny_smith   => "#e3cb5c"
  :dabinett       => "#d38226"
  :kingston_black => "#b9631f"
  :golden_russet  => "#e0a21c"
}
