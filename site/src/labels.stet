// Finds room on a chart for a dot's label.

pub data Area { left: Int, top: Int, right: Int, bottom: Int }

pub fn Area.overlaps(self, other: Area) -> Bool {
  @left < other.right and other.left < @right and @top < other.bottom and other.top < @bottom
}

fn Area.holds(self, other: Area) -> Bool {
  @left <= other.left and other.right <= @right and @top <= other.top and other.bottom <= @bottom
}

pub data Dot { x: Int, y: Int, radius: Int }

pub fn Dot.area(self) -> Area {
  Area { left: @x - @radius, top: @y - @radius, right: @x + @radius, bottom: @y + @radius }
}

// x and y are the middle of the side that faces the dot. A far label needs a line to its dot.
pub data Label { text: Text, x: Int, y: Int, is_on_left: Bool, is_far: Bool }

// These allow for a wide font, at the size that a phone gets.
const letter_width = 11
const half_height = 12

pub fn Label.area(self) -> Area {
  width = (@text.size + 1) * letter_width
  left = if @is_on_left { @x - width } else { @x }
  Area { left, top: @y - half_height, right: left + width, bottom: @y + half_height }
}

// The places in the frame where the label would cover nothing that's taken, nearest first.
pub fn free_places(text: Str, dot: Dot, frame: Area, taken: [Area]) -> List<Label> {
  claim every label in result {
    every area in taken { not label.area().overlaps(area) }
  }

  places(text, dot, frame.bottom - frame.top).filter(
    label => frame.holds(label.area()) and not taken.any(area => label.area().overlaps(area))
  )
}

fn places(text: Str, dot: Dot, reach: Int) -> List<Label> {
  var found = List<Label>()
  for distance in 0..=reach by 4 {
    for y in [dot.y - distance, dot.y + distance] {
      is_far = distance > half_height
      gap = if is_far { 24 } else { max(dot.radius + 7, 12) }
      found.push(Label { text, x: dot.x + gap, y, is_on_left: false, is_far })
      found.push(Label { text, x: dot.x - gap, y, is_on_left: true, is_far })
    }
  }

  found
}
