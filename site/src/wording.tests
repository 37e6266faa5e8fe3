import ./growers { Plan }
import ./helpers { grower_with, slow }
import ./units { Milliliters, minutes }

fn verdict_for(juice: Int, sent_home: Int) -> Text { closing_verdict(Outcome { juice, sent_home }) }

expect verdict_for(0, 0) == "You matched the console"

expect [verdict_for(100, 0), verdict_for(0, -1), verdict_for(100, -1)].all(
  text => text == "You beat the console"
)

expect [verdict_for(-100, 0), verdict_for(0, 1), verdict_for(-100, 1)].all(
  text => text == "The console did better"
)

expect verdict_for(100, 1) == "More juice, but more sent home"
expect verdict_for(-100, -1) == "Fewer sent home, but less juice"
expect sent_home_compared(-2) == "2 fewer than the console alone"

fn title_after(take day: Day, ticks: Int) -> Text {
  for _ in 0..ticks { day.step(:timer(1)) }
  headline(day, day.advice()).title
}

test "an idle press says what it's waiting for" {
  flood: List<List<Milliliters>> = [[200_000]]
  expect title_after(Day([]), 0) == "Waiting for a grower"
  expect title_after(Day(List.filled_by(4, id => grower_with(id, flood))), 93)
    == "Waiting for a tank"

  last_minute = Day([grower_with(0, flood, arrives_at: closing_time - 1)])
  expect title_after(last_minute, closing_time + 40) == "Closing up"
}

test "a booked grower who needs a tank is waiting for one, even after 15:00" {
  flood: List<List<Milliliters>> = [[400_000]]
  late = List.filled_by(3, id => grower_with(id + 2, flood, arrives_at: minutes(328)))
  var day = Day([grower_with(0, flood), grower_with(1, flood)] + late)
  day.book(1, minutes(345))
  expect title_after(day, each(minutes(350), minutes(361))) == "Waiting for a tank"
}

test "the reasons for the bar name what the console can see" {
  seen = Situation {
    pace: 0,
    loads_waiting: 5,
    growers_at_risk: 2,
    backlog: 29,
    is_next_blocked: false,
  }

  expect line_reason(seen) == "5 loads waiting, 2 may leave"
  expect line_reason(Situation { ..seen, is_next_blocked: true }) == "no tank is free for the next"
  expect line_reason(Situation { ..seen, kept_waiting: 1 })
    == "5 loads waiting, 2 may leave, 1 kept waiting"
  expect line_reason(Situation { ..seen, kept_waiting: 1, is_next_blocked: true })
    == "no tank is free for the next, 1 kept waiting"
  expect pasteurizer_reason(seen) == "dry in 4 min 50 s"
}

test "the console says when it's too late for the line" {
  (loads, leaves_at, reason) = each(
    (1, 32, "1 load waiting, 1 may leave"),
    (1, 31, "too late for anyone in it"),
    (2, 62, "1 load waiting, too late for the rest"),
  )
  day = Day([
    grower_with(0, List.filled(loads, [900])),
    grower_with(1, [[900]], leaves_at: leaves_at),
  ])
  expect line_reason(day.situation()) == reason

  // The grower's row is marked either way, so the line's heading counts them.
  expect line_heading(1, day.turns()) == "1 waiting, 1 may leave"
}

fn words_after(ticks: Int, drips: List<Milliliters>) -> Text {
  var day = Day([grower_with(0, [drips])])
  for _ in 0..18 + ticks { day.step(:nothing) }
  words = headline(day, day.advice())
  "{words.title}. {words.detail}"
}

test "the console's forecast stops at twenty minutes, and then it says to empty" {
  // The load has given 63.4 L at ten minutes, and 75.1 L at twenty.
  expect words_after(60, slow) == "Keep squeezing. About 10 min to go, for 11.6 L more."
  expect words_after(120, slow) == "Empty the press. No load is squeezed for more than 20 min."
}

test "near twenty minutes, the console only offers the time that's left" {
  // Half of that load gives 46 × (120 / 147 − 114 / 141) L in its last minute.
  expect words_after(114, slow.map(drip => drip / 2))
    == "Empty the press. Another 1 min would give about 0.3 L."
}

// The second load's first six readings splutter so that its flow hardly seems to fall.
test "the console gives no forecast while its curve holds more juice than the apples could" {
  var day = Day(Plan { crowd: :festival, number: 3376 }.growers())
  while day.now < 89 { day.step(:console) }
  expect day.ticks_squeezed() == 6
  expect headline(day, day.advice())
    == Headline { title: "Measuring the flow", detail: "It’s too soon to say how long it needs." }

  for _ in 0..6 { day.step(:console) }
  expect headline(day, day.advice()).title == "Keep squeezing"
}

// The milliliters in words such as "About 30 s to go, for 1.5 L more."
fn juice_promised(detail: Str) -> Int? {
  (before, some(_)) = detail.cut_text(" L") else return none
  (_, some(figure)) = before.cut_last(' ') else panic("no figure")
  100 * (figure.replace(",", "").replace(".", "").to_int() else panic("not a number"))
}

test "the console never promises a load more juice than its apples weigh, and does forecast" (
  plan: Plan,
) {
  var day = Day(plan.growers())
  while not day.is_over() {
    readings = day.plant.readings()
    promised = juice_promised(headline(day, day.advice()).detail)
    if promised is some(juice) { expect readings.sum() + juice <= 120_000 }
    if minutes(2) <= readings.size < minutes(20) { expect promised is not none }
    day.step(:console)
  }
}
