// Where things go on the closing chart of liters against growers sent home.
import ./contest { Outcome }

pub const width = 560
pub const height = 340
pub const left = 56
pub const right = 550
pub const top = 24
pub const bottom = 300

// The points keep this far from the sides, which leaves room for their labels.
const margin = 50
const juice_step = 200_000

pub type Plot { lowest: Int, highest: Int, pub readonly most_sent_home: Int }

// The scales take in every outcome, with a little room above and below.
pub fn Plot.new(outcomes: [Outcome]) -> Plot {
  juices = outcomes.map(outcome => outcome.juice)
  Plot {
    lowest: max((juices.min() else 0) - juice_step / 2, 0) / juice_step * juice_step,
    highest: ((juices.max() else 0) + juice_step / 2).ceil_div(juice_step) * juice_step,
    most_sent_home: max(outcomes.map(outcome => outcome.sent_home).max() else 0, 4),
  }
}

pub fn Plot.x(self, sent_home: Int) -> Int {
  left + margin + (right - left - 2 * margin) * sent_home / @most_sent_home
}

pub fn Plot.y(self, juice: Int) -> Int {
  bottom - (bottom - top) * (juice - @lowest) / (@highest - @lowest)
}

pub fn Plot.juice_marks(self) -> List<Int> {
  List.filled_by((@highest - @lowest) / juice_step + 1, step => @lowest + step * juice_step)
}

test "the scales reach round numbers beyond the outcomes" {
  plot =
    Plot([Outcome { juice: 1_063_000, sent_home: 10 }, Outcome { juice: 1_350_000, sent_home: 2 }])
  expect plot.juice_marks() == [800_000, 1_000_000, 1_200_000, 1_400_000, 1_600_000]
  expect [plot.y(800_000), plot.y(1_200_000), plot.y(1_600_000)] == [300, 162, 24]
  expect [plot.x(0), plot.x(5), plot.x(10)] == [106, 303, 500]
}
