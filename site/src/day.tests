import ./apples { Ripeness, Variety }
import ./growers { Crowd, Plan }
import ./helpers { Step, grower_with, meddle, slow, usual }

fn run(edit day: Day, ticks: Int, policy: Policy = :console) {
  for _ in 0..ticks { day.step(policy) }
}

fn run_until_due(edit day: Day) {
  while not day.is_due(:console) { day.step(:console) }
}

fn finished(take day: Day, policy: Policy) -> Day {
  while not day.is_over() { day.step(policy) }
  day
}

test "a load takes three minutes to fill and two to empty, and then the next begins" {
  var day = Day([grower_with(0, [usual, usual]), grower_with(1, [usual], leaves_at: 200)])
  expect day.stage == :loading(18) and day.turns()[0].at == 132
  run(edit day, 18 + 27, :timer(27))
  expect day.stage == :squeezing and day.plant.juice() == 60_000

  // That's 60 L in 3 + 4.5 + 2 minutes.
  expect (day.situation().pace, day.situation().loads_waiting) == (6315, 2)

  run(edit day, 12, :timer(27))
  expect day.stage == :loading(18) and day.line.waiting.size == 1
  run(edit day, 57, :timer(27))
  expect day.plant.batches.map(batch => batch.juice()) == [120_000, 0]
}

test "the next turn holds while a load takes the usual time, and slips if it runs on" {
  var day = Day([grower_with(0, [usual]), grower_with(1, [usual])])
  var turns = List<Int>()
  for ticks in [0, 10, 20, 24, 1, 23, 5] {
    run(edit day, ticks, :timer(60))
    turns.push(day.turns()[0].at)
  }

  // From tick 54, there's only the emptying to allow for. That begins at 78, and ends at 90.
  expect turns == [66, 66, 66, 66, 67, 90, 90]
}

test "each grower who may leave counts, however long the line" {
  // The pace is 6,315, as above, so the line's shares are of 5,715: 37%, 74%, and then all of it.
  (count, share) = each((1, 2100), (2, 4200), (3, 5700), (25, 5700))
  hurried = List.filled_by(count, index => grower_with(index + 1, [usual], leaves_at: 66))
  var day = Day([grower_with(0, [usual])] + hurried)
  run(edit day, 18 + 27, :nothing)
  expect (day.situation().loads_waiting, day.situation().growers_at_risk) == (count, count)
  expect day.advice().bar.line == share
}

type Seen = Int where 0 <= it < 60

test "the advice is the same whatever a load has left, and whoever is still to come" (
  seen: Seen,
  rest: List<u16>,
) {
  waiting = grower_with(1, [usual])
  other_load = usual[..seen] + rest.map(drip => Int(drip))
  var one = Day([grower_with(0, [usual]), waiting])
  var other = Day([
    Grower { ..grower_with(0, [other_load]), variety: :mcintosh, ripeness: :soft },
    grower_with(1, [[5]]),
    grower_with(2, [usual], arrives_at: 100),
  ])

  for _ in 0..=loading_time + seen {
    expect one.advice() == other.advice()
    one.step(:nothing)
    other.step(:nothing)
  }
}

// Everything that the console measured and decided, and who went home when.
fn log_of(day: Day) -> (List<List<List<Milliliters>>>, List<(Int, Int)>, Int) {
  departures = day.line.sent_home.map(departure => (departure.grower.id, Int(departure.at)))
  (day.plant.batches.map(batch => batch.meter), departures, day.now)
}

test "a whole day goes the same way whatever the apples are called" (plan: Plan) {
  growers = plan.growers()
  expected = log_of(finished(Day(growers), :console))
  for variety in Variety.all {
    for ripeness in Ripeness.all {
      relabeled = growers.map(grower => Grower { ..grower, name: "Anon", variety, ripeness })
      expect log_of(finished(Day(relabeled), :console)) == expected
    }
  }
}

test "a whole day goes the same way whatever was left in the pomace" (plan: Plan, rest: List<u16>) {
  var growers = plan.growers()
  day = finished(Day(growers), :console)
  for batch in day.plant.batches {
    growers[batch.grower.id].loads =
      batch.meter.map(readings => Load(readings + rest.map(drip => Int(drip))))
  }

  expect log_of(finished(Day(growers), :console)) == log_of(day)
}

test "each extension adds two minutes past the advice, and its juice is counted" {
  var day = Day([grower_with(0, [usual, usual])])
  run_until_due(edit day)
  advised = day.ticks_squeezed()
  for _ in 0..2 { day.extend() }
  run_until_due(edit day)
  expect day.ticks_squeezed() == advised + 24
  expect day.overtime == Overtime { ticks: 24, juice: usual[advised..advised + 24].sum() }

  // The next load goes back to the console's own timing.
  day.empty()
  run_until_due(edit day)
  expect day.overtime.ticks == 0 and day.overtime_today.ticks == 24
}

test "emptying twice, or before the squeeze, wastes no other load" {
  var day = Day([grower_with(0, [usual, usual])])
  day.empty()
  run(edit day, 20)
  for _ in 0..2 { day.empty() }
  expect day.plant.batches[0].loads_done == 1
}

test "a forgotten load is emptied after twenty minutes" {
  day = finished(Day([grower_with(0, [usual])]), :nothing)
  expect day.plant.batches[0].meter == [usual]
}

test "the press stands idle while every tank is taken" {
  var day = Day(List.filled_by(4, id => grower_with(id, [[200_000]])))
  run(edit day, 3 * 31, :timer(1))
  expect day.stage == :idle and day.line.waiting.size == 1 and day.situation().is_next_blocked
  expect finished(day, :timer(1)).plant.batches.map(batch => batch.bags) == [40, 40, 40, 40]
}

test "the next load is only blocked if it's another grower's, and no tank is free" {
  flood: List<Milliliters> = [200_000]
  var day =
    Day(List.filled_by(4, id => grower_with(id, if id == 2 { [flood, flood] } else { [flood] })))
  var blocked = List<Bool>()
  for _ in 0..4 {
    blocked.push(day.situation().is_next_blocked)
    run(edit day, 31, :timer(1))
  }

  expect blocked == [false, false, false, true]
}

test "a grower whose turn comes on their deadline has gone, and a tick sooner is served" {
  (leaves_at, served) = each((57, 1), (58, 2))
  morning = Day([grower_with(0, [usual]), grower_with(1, [usual], leaves_at: leaves_at)])
  day = finished(morning, :timer(27))
  expect (day.plant.served, day.line.sent_home.size) == (served, 2 - served)
}

test "a grower who started before closing is finished, and the next is sent home" {
  late = closing_time - 1
  day = finished(
    Day(List.filled_by(2, id => grower_with(id, [usual, usual], arrives_at: late))),
    :console,
  )
  expect day.plant.batches.map(batch => batch.loads_done) == [2]
  expect day.line.sent_home.map(departure => departure.reason) == [:closing]
}

// The last load is still running at 4 L a minute at 14:59, when nobody else could be started.
test "the day's last load isn't cut short for growers who can't be started" {
  var day = Day(Plan { crowd: :festival, number: 29 }.growers())
  run(edit day, closing_time - 3)
  expect day.stage == :squeezing and not day.line.waiting.is_empty()
  expect day.advice().bar.total() == 600 and day.advice().verdict is :squeeze(_)
}

type Loads = Int where 1 <= it <= 3
type Deadline = Int where 1 <= it <= 160

// Whether anyone in line would get a turn, if every load were emptied as soon as it could be.
fn could_serve_another(take day: Day) -> Bool {
  while day.plant.batches.size == 1 and not day.line.waiting.is_empty() { day.step(:timer(0)) }
  day.plant.batches.size > 1
}

test "the line raises the bar just when hurrying could serve someone in it" (
  loads: Loads,
  first: Deadline,
  second: Deadline,
) {
  var day = Day([
    grower_with(0, List.filled(loads, usual)),
    grower_with(1, [usual], leaves_at: first),
    grower_with(2, [usual], leaves_at: second),
  ])

  while day.plant.batches.size == 1 and not day.line.waiting.is_empty() {
    var alone = copy day
    for id in [1, 2] { alone.send_home(id) }
    if could_serve_another(day) {
      expect day.situation().loads_waiting == day.own_loads_to_come() + day.line.waiting.size
    } else {
      expect day.advice().bar == alone.advice().bar
    }

    day.step(:timer(20))
  }
}

test "an owner who empties just when advised has the console's own day" (plan: Plan) {
  var day = Day(plan.growers())
  while not day.is_over() {
    if day.is_due(:console) { day.empty() }
    day.step(:nothing)
  }

  expect day == finished(Day(plan.growers()), :console)
}

test "over twenty days, the console makes more juice than any timer" {
  crowd = each(Crowd.quiet, Crowd.busy, Crowd.festival)
  days = List.filled_by(20, index => Day(Plan { crowd, number: index + 1 }.growers()))
  by_console = days.sum(day => finished(day, :console).plant.juice())
  for length in 2..=12 {
    expect days.sum(day => finished(day, :timer(minutes(length))).plant.juice()) < by_console
  }
}

// README.md gives these counts, so change it when they change.
test "the best timer for a day often beats the console, though no one timer does in all" {
  set_time_limit(120s)
  (crowd, days_beaten) = each((Crowd.quiet, 27), (Crowd.busy, 8), (Crowd.festival, 10))
  days = List.filled_by(40, index => Day(Plan { crowd, number: index + 101 }.growers()))
  by_console = days.map(day => finished(day, :console).plant.juice())

  var beaten = Set<Int>()
  for length in 2..=12 {
    by_timer = days.map(day => finished(day, :timer(minutes(length))).plant.juice())
    expect by_timer.sum() < by_console.sum()
    for index, juice in by_timer {
      if juice > by_console[index] { _ = beaten.add(index) }
    }
  }

  expect beaten.size == days_beaten
}

test "whatever the owner does, each grower gets all their own juice or goes home" (
  plan: Plan,
  steps: List<Step<Policy>>,
  more_steps: List<Step<Policy>>,
) {
  growers = plan.growers()
  var day = Day(growers)

  // Only one step in eight moves the clock, so a single list would seldom get far into the day.
  for step in steps + more_steps { meddle(edit day, step) }
  day = finished(day, :console)

  served = day.plant.batches.map(batch => batch.grower)
  gone = day.line.sent_home.map(departure => departure.grower)
  expect (served + gone).sorted_by(grower => grower.id) == growers

  for batch in day.plant.batches {
    var juice = 0
    for number, load in batch.grower.loads {
      for tick in 0..batch.meter[number].size { juice += load.drip(tick) }
    }

    expect (batch.bags, batch.remainder) == (juice / 5000, juice % 5000)
  }
}

test "everyone who's served gets some juice, however hasty the owner is" (plan: Plan) {
  var day = Day(plan.growers())
  while not day.is_over() {
    day.empty()
    day.step(:timer(0))
  }

  expect day.plant.served > 0 and day.plant.batches.all(batch => batch.bagged() > 0)
}

// A number that changes with any tick's advice or turns, any reading, and who went home when.
fn fingerprint(plan: Plan) -> Int {
  var day = Day(plan.growers()), numbers = List<Int>()
  while not day.is_over() {
    if day.now % 200 == 0 and day.line.waiting.last()?.id is some(id) {
      day.move(id, day.line.waiting.first()?.id)
    }

    if day.now % 700 == 350 and day.line.waiting.first()?.id is some(id) { day.send_home(id) }
    numbers.extend([day.advice().bar.total(), day.turns().sum(turn => turn.at), day.plant.juice()])
    day.step(if day.now / 300 % 3 == 1 { :nothing } else { :console })
  }

  numbers.extend(day.line.sent_home.map(departure => departure.grower.id * 10_000 + departure.at))
  var mixed = 0
  for number in numbers { mixed = (mixed * 31 + number) % 1_000_000_007 }
  mixed
}

// A kept day is only its moves, so it would come back as another day if one of these sums changed.
test "the same moves give the same day, on 90 days without bookings" {
  (crowd, sum) = each(
    (Crowd.quiet, 14_133_294_105),
    (Crowd.busy, 12_313_533_701),
    (Crowd.festival, 14_824_925_636),
  )
  expect List.filled_by(30, index => fingerprint(Plan { crowd, number: index + 1 })).sum() == sum
}

// Alone, the load should run to twenty minutes. The advice comes sooner once there's a line.
test "time that there seemed to be no room for is still given if the advice comes sooner" {
  var day = Day([grower_with(0, [slow]), grower_with(1, [usual, usual, usual], arrives_at: 80)])
  run(edit day, 18 + 60)
  day.extend()
  expect day.advice().verdict == :squeeze(60) and day.extra_time() == 0 and day.can_extend()

  run(edit day, 2)
  expect day.extra_time() == 12
  run_until_due(edit day)
  expect day.overtime.ticks == 12 and day.extra_time() is none
}

test "with no forecast, the extra time can be all that's left of the twenty minutes" {
  var day = Day([grower_with(0, [usual])])
  run(edit day, 18 + 3)
  for _ in 0..10 { day.extend() }
  expect day.advice().verdict == :measuring and day.extra_time() == 117 and not day.can_extend()
}
