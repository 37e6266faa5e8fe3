import ./helpers { grower_with }
import ./units { Milliliters }

fn verdict_for(juice: Int, sent_home: Int) -> Text { closing_verdict(Outcome { juice, sent_home }) }

expect verdict_for(0, 0) == "You matched the console"

expect [verdict_for(100, 0), verdict_for(0, -1), verdict_for(100, -1)].all(
  text => text == "You beat the console"
)

expect [verdict_for(-100, 0), verdict_for(0, 1), verdict_for(-100, 1)].all(
  text => text == "The console did better"
)

expect verdict_for(100, 1) == "More juice, but more sent home"
expect verdict_for(-100, -1) == "Fewer sent home, but less juice"
expect sent_home_compared(-2) == "2 fewer than the console alone"

fn title_after(take day: Day, ticks: Int) -> Text {
  for _ in 0..ticks { day.step(:timer(1)) }
  headline(day, day.advice()).title
}

test "an idle press says what it's waiting for" {
  flood: List<List<Milliliters>> = [[200_000]]
  expect title_after(Day([]), 0) == "Waiting for a grower"
  expect title_after(Day(List.filled_by(4, id => grower_with(id, flood))), 93)
    == "Waiting for a tank"

  last_minute = Day([grower_with(0, flood, arrives_at: closing_time - 1)])
  expect title_after(last_minute, closing_time + 40) == "Closing up"
}

test "the reasons for the bar name what the console can see" {
  seen = Situation {
    pace: 0,
    loads_waiting: 5,
    growers_at_risk: 2,
    backlog: 29,
    is_next_blocked: false,
  }

  expect line_reason(seen) == "5 loads waiting, 2 may leave"
  expect line_reason(Situation { ..seen, is_next_blocked: true }) == "no tank is free for the next"
  expect pasteurizer_reason(seen) == "dry in 4 min 50 s"
}
