import ./contest { try_timers }
import ./growers { Plan }

test "the scales reach round numbers beyond the outcomes" {
  plot =
    Plot([Outcome { juice: 1_063_000, sent_home: 10 }, Outcome { juice: 1_350_000, sent_home: 2 }])
  expect plot.juice_marks() == [800_000, 1_000_000, 1_200_000, 1_400_000, 1_600_000]
  expect [plot.y(800_000), plot.y(1_200_000), plot.y(1_600_000)] == [310, 172, 34]
  expect [plot.x(0), plot.x(5), plot.x(10)] == [106, 303, 500]
}

type Tenths = Int where 0 <= it <= 32_000
type HeadCount = Int where 0 <= it <= 26

test "the axes are numbered as far as every outcome" (results: List<(Tenths, HeadCount)>) {
  outcomes = results.map(((tenths, sent_home)) => Outcome { juice: tenths * 100, sent_home })
  plot = Plot(outcomes)
  for outcome in outcomes {
    expect plot.count_marks().any(count => count >= outcome.sent_home)
    expect plot.juice_marks().any(juice => juice >= outcome.juice)
    expect plot.juice_marks().any(juice => juice <= outcome.juice)
  }
}

fn near(outcome: Outcome, offset: (i8, i8)) -> Outcome {
  Outcome {
    juice: outcome.juice + Int(offset.0) * 1000,
    sent_home: max(outcome.sent_home + offset.1 % 3, 0),
  }
}

test "you, the console and the best timer are always labeled, and no label covers anything" (
  plan: Plan,
  our_offset: (i8, i8),
  their_offset: (i8, i8),
  tenths: Tenths,
  sent_home: HeadCount,
) {
  set_time_limit(120s)
  timers = try_timers(plan)
  theirs = near(timers.best.outcome, their_offset)
  for ours in [theirs, near(theirs, our_offset), Outcome { juice: tenths * 100, sent_home }] {
    marks = Chart(ours, theirs, timers).marks
    placed = marks.filter_map(mark => mark.label)
    names = if ours == theirs { "You and the console" } else { "Console, You" }
    expect placed
      .map(label => label.text)
      .join(", ")
      .starts_with("{names}, {timers.best.squeeze_minutes} min")
    for label in placed {
      expect placed.count(other => other.area().overlaps(label.area())) == 1
      expect not marks.any(mark => mark.dot.area().overlaps(label.area()))
    }
  }
}
