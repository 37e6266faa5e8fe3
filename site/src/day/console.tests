import ../apples { Ripeness, Variety }
import ../growers { Crowd, Plan }
import ../helpers { grower_with, usual }

test "the next turn holds while a load takes the usual time, and slips if it runs on" {
  var day = Day([grower_with(0, [usual]), grower_with(1, [usual])])
  var turns = List<Int>()
  for ticks in [0, 10, 20, 24, 1, 23, 5] {
    run(edit day, ticks, :timer(60))
    turns.push(day.turns()[0].at)
  }

  // From tick 54, there's only the emptying to allow for. That begins at 78, and ends at 90.
  expect turns == [66, 66, 66, 66, 67, 90, 90]
}

test "each grower who may leave counts, however long the line" {
  // The pace is 6,315, as above, so the line's shares are of 5,715: 37%, 74%, and then all of it.
  (count, share) = each((1, 2100), (2, 4200), (3, 5700), (25, 5700))
  hurried = List.filled_by(count, index => grower_with(index + 1, [usual], leaves_at: 66))
  var day = Day([grower_with(0, [usual])] + hurried)
  run(edit day, 18 + 27, :nothing)
  expect (day.situation().loads_waiting, day.situation().growers_at_risk) == (count, count)
  expect day.advice().bar.line == share
}

type Seen = Int where 0 <= it < 60

test "the advice is the same whatever a load has left, and whoever is still to come" (
  seen: Seen,
  rest: List<u16>,
) {
  waiting = grower_with(1, [usual])
  other_load = usual[..seen] + rest.map(drip => Int(drip))
  var one = Day([grower_with(0, [usual]), waiting])
  var other = Day([
    Grower { ..grower_with(0, [other_load]), variety: :mcintosh, ripeness: :soft },
    grower_with(1, [[5]]),
    grower_with(2, [usual], arrives_at: 100),
  ])

  for _ in 0..=loading_time + seen {
    expect one.advice() == other.advice()
    one.step(:nothing)
    other.step(:nothing)
  }
}

// Everything that the console measured and decided, and who went home when.
fn log_of(day: Day) -> (List<List<List<Milliliters>>>, List<(Int, Int)>, Int) {
  departures = day.line.sent_home.map(departure => (departure.grower.id, Int(departure.at)))
  (day.plant.batches.map(batch => batch.meter), departures, day.now)
}

test "a whole day goes the same way whatever the apples are called" (plan: Plan) {
  growers = plan.growers()
  expected = log_of(finished(Day(growers), :console))
  for variety in Variety.all {
    for ripeness in Ripeness.all {
      relabeled = growers.map(grower => Grower { ..grower, name: "Anon", variety, ripeness })
      expect log_of(finished(Day(relabeled), :console)) == expected
    }
  }
}

test "a whole day goes the same way whatever was left in the pomace" (plan: Plan, rest: List<u16>) {
  var growers = plan.growers()
  day = finished(Day(growers), :console)
  for batch in day.plant.batches {
    growers[batch.grower.id].loads =
      batch.meter.map(readings => Load(readings + rest.map(drip => Int(drip))))
  }

  expect log_of(finished(Day(growers), :console)) == log_of(day)
}

test "the next load is only blocked if it's another grower's, and no tank is free" {
  flood: List<Milliliters> = [200_000]
  var day =
    Day(List.filled_by(4, id => grower_with(id, if id == 2 { [flood, flood] } else { [flood] })))
  var blocked = List<Bool>()
  for _ in 0..4 {
    blocked.push(day.situation().is_next_blocked)
    run(edit day, 31, :timer(1))
  }

  expect blocked == [false, false, false, true]
}

// The last load is still running at 4 L a minute at 14:59, when nobody else could be started.
test "the day's last load isn't cut short for growers who can't be started" {
  var day = Day(Plan { crowd: :festival, number: 29 }.growers())
  run(edit day, closing_time - 3)
  expect day.stage == :squeezing and not day.line.waiting.is_empty()
  expect day.advice().bar.total() == 600 and day.advice().verdict is :squeeze(_)
}

type Loads = Int where 1 <= it <= 3
type Deadline = Int where 1 <= it <= 160

// Whether anyone in line would get a turn, if every load were emptied as soon as it could be.
fn could_serve_another(take day: Day) -> Bool {
  while day.plant.batches.size == 1 and not day.line.waiting.is_empty() { day.step(:timer(0)) }
  day.plant.batches.size > 1
}

test "the line raises the bar just when hurrying could serve someone in it" (
  loads: Loads,
  first: Deadline,
  second: Deadline,
) {
  var day = Day([
    grower_with(0, List.filled(loads, usual)),
    grower_with(1, [usual], leaves_at: first),
    grower_with(2, [usual], leaves_at: second),
  ])

  while day.plant.batches.size == 1 and not day.line.waiting.is_empty() {
    var alone = copy day
    for id in [1, 2] { alone.send_home(id) }
    if could_serve_another(day) {
      expect day.situation().loads_waiting == day.own_loads_to_come() + day.line.waiting.size
    } else {
      expect day.advice().bar == alone.advice().bar
    }

    day.step(:timer(20))
  }
}

test "over twenty days, the console makes more juice than any timer" {
  crowd = each(Crowd.quiet, Crowd.busy, Crowd.festival)
  days = List.filled_by(20, index => Day(Plan { crowd, number: index + 1 }.growers()))
  by_console = days.sum(day => finished(day, :console).plant.juice())
  for length in 2..=12 {
    expect days.sum(day => finished(day, :timer(minutes(length))).plant.juice()) < by_console
  }
}

// README.md gives these counts, so change it when they change.
test "the best timer for a day often beats the console, though no one timer does in all" {
  set_time_limit(120s)
  (crowd, days_beaten) = each((Crowd.quiet, 27), (Crowd.busy, 8), (Crowd.festival, 10))
  days = List.filled_by(40, index => Day(Plan { crowd, number: index + 101 }.growers()))
  by_console = days.map(day => finished(day, :console).plant.juice())

  var beaten = Set<Int>()
  for length in 2..=12 {
    by_timer = days.map(day => finished(day, :timer(minutes(length))).plant.juice())
    expect by_timer.sum() < by_console.sum()
    for index, juice in by_timer {
      if juice > by_console[index] { _ = beaten.add(index) }
    }
  }

  expect beaten.size == days_beaten
}
