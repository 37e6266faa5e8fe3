// Where things go on the closing chart of liters against growers sent home.
import ./contest { Outcome, TimedDay, Timers }
import ./labels { Area, Dot, Label, free_places }

pub const width = 560
pub const height = 354
pub const left = 56
pub const right = 550
pub const top = 34
pub const bottom = 310

// Labels keep clear of the axes' numbers and titles.
const frame = Area { left, top: top - 12, right: width, bottom }

// The points keep this far from the sides, which leaves room for their labels.
const margin = 50
const juice_margin = 100_000
const count_step = 2

// These timers are drawn beside the best, where there's room for them.
const usual_timers = [2, 3, 5, 8, 12, 20]

pub type Plot { lowest: Int, highest: Int, juice_step: Int, most_sent_home: Int }

// The scales take in every outcome, with a little room above and below, and end on a number.
pub fn Plot.new(outcomes: [Outcome]) -> Plot {
  juices = outcomes.map(outcome => outcome.juice)
  (least, most) = (juices.min() else 0, juices.max() else 0)
  most_sent_home = max(outcomes.map(outcome => outcome.sent_home).max() else 0, 4)

  // On a very long scale, a number every 200 L would run into the next.
  juice_step = if most - least > 2_000_000 { 400_000 } else { 200_000 }
  Plot {
    lowest: max(least - juice_margin, 0) / juice_step * juice_step,
    highest: (most + juice_margin).ceil_div(juice_step) * juice_step,
    juice_step,
    most_sent_home: most_sent_home.ceil_div(count_step) * count_step,
  }
}

pub fn Plot.x(self, sent_home: Int) -> Int {
  left + margin + (right - left - 2 * margin) * sent_home / @most_sent_home
}

pub fn Plot.y(self, juice: Int) -> Int {
  bottom - (bottom - top) * (juice - @lowest) / (@highest - @lowest)
}

pub fn Plot.juice_marks(self) -> List<Int> {
  List.filled_by((@highest - @lowest) / @juice_step + 1, step => @lowest + step * @juice_step)
}

pub fn Plot.count_marks(self) -> List<Int> {
  List.filled_by(@most_sent_home / count_step + 1, step => step * count_step)
}

// Each kind is smaller than the one before, so that they all show when they're in the same place.
pub table Kind | radius: Int {
  theirs       | 11
  ours         | 7
  best         | 4
  timed        | 3
}

// The console has no label of its own when the owner matched it.
pub data Mark {
  kind: Kind,
  dot: Dot,
  text: Text?,
  squeeze_minutes: Int? = none,
  label: Label? = none,
}

fn Plot.mark(self, kind: Kind, outcome: Outcome, text: Text?) -> Mark {
  Mark {
    kind,
    dot: Dot { x: @x(outcome.sent_home), y: @y(outcome.juice), radius: kind.radius },
    text,
  }
}

fn Plot.timer_mark(self, kind: Kind, day: TimedDay) -> Mark {
  Mark {
    ..@mark(kind, day.outcome, "{day.squeeze_minutes} min"),
    squeeze_minutes: day.squeeze_minutes,
  }
}

pub data Chart { plot: Plot, marks: List<Mark> }

pub fn Chart.new(ours: Outcome, theirs: Outcome, timers: Timers) -> Chart {
  usual = timers.all.filter(day => day != timers.best and usual_timers.has(day.squeeze_minutes))
  plot = Plot(usual.map(day => day.outcome) + [ours, theirs, timers.best.outcome])
  extras = usual.map(day => plot.timer_mark(:timed, day))

  var marks: List<Mark> = [
    plot.mark(:theirs, theirs, if ours == theirs { none } else { "Console" }),
    plot.mark(:ours, ours, if ours == theirs { "You and the console" } else { "You" }),
    plot.timer_mark(:best, timers.best),
  ]

  // These three are always labeled. Of the places beside its dot, each takes one that costs the
  // fewest other timers.
  for place in 0..marks.size {
    marks[place].label = room_for(marks[place], marks).min_by(label => {
      if label.is_far {
        extras.size + 1
      } else {
        extras.count(extra => extra.dot.area().overlaps(label.area()))
      }
    })
  }

  for extra in extras {
    if taken_by(marks).any(area => area.overlaps(extra.dot.area())) { continue }
    label = room_for(extra, marks).first() else continue
    if not label.is_far { marks.push(Mark { ..extra, label }) }
  }

  Chart { plot, marks }
}

fn room_for(mark: Mark, marks: [Mark]) -> List<Label> {
  text = mark.text else return []
  free_places(text, mark.dot, frame, taken_by(marks))
}

fn taken_by(marks: [Mark]) -> List<Area> {
  marks.map(mark => mark.dot.area()) + marks.filter_map(mark => mark.label?.area())
}

// The timers' dots, from the shortest squeeze to the longest.
pub fn Chart.timer_dots(self) -> List<Dot> {
  @marks
    .filter_map(mark => (try mark.squeeze_minutes, mark.dot))
    .sorted_by(timer => timer.0)
    .map(timer => timer.1)
}
