import ./growers { Crowd, Plan }
import ./helpers { grower_with, usual }

fn run(edit day: Day, ticks: Int, policy: Policy = :console) {
  for _ in 0..ticks { day.step(policy) }
}

fn finished(take day: Day, policy: Policy) -> Day {
  while not day.is_over() { day.step(policy) }
  day
}

test "a load takes three minutes to fill and two to empty, and then the next begins" {
  var day = Day([grower_with(0, [usual, usual]), grower_with(1, [usual], leaves_at: 200)])
  expect day.stage == :loading(18) and day.turns()[0].at == 132
  run(edit day, 18 + 27, :timer(27))
  expect day.stage == :squeezing and day.plant.juice() == 60_000

  // That's 60 L in 3 + 4.5 + 2 minutes.
  expect (day.situation().pace, day.situation().loads_waiting) == (6315, 2)

  run(edit day, 12, :timer(27))
  expect day.stage == :loading(18) and day.line.waiting.size == 1
  run(edit day, 57, :timer(27))
  expect day.plant.batches.map(batch => batch.juice()) == [120_000, 0]
}

test "a forgotten load is emptied after twenty minutes" {
  day = finished(Day([grower_with(0, [usual])]), :nothing)
  expect day.plant.batches[0].meter == [usual]
}

test "the press stands idle while every tank is taken" {
  var day = Day(List.filled_by(4, id => grower_with(id, [[200_000]])))
  run(edit day, 3 * 31, :timer(1))
  expect day.stage == :idle and day.line.waiting.size == 1 and day.situation().is_next_blocked
  expect finished(day, :timer(1)).plant.batches.map(batch => batch.bags) == [40, 40, 40, 40]
}

test "a grower whose turn comes on their deadline has gone, and a tick sooner is served" {
  (leaves_at, served) = each((57, 1), (58, 2))
  morning = Day([grower_with(0, [usual]), grower_with(1, [usual], leaves_at: leaves_at)])
  day = finished(morning, :timer(27))
  expect (day.plant.served, day.line.sent_home.size) == (served, 2 - served)
}

test "a grower who started before closing is finished, and the next is sent home" {
  late = closing_time - 1
  day = finished(
    Day(List.filled_by(2, id => grower_with(id, [usual, usual], arrives_at: late))),
    :console,
  )
  expect day.plant.batches.map(batch => batch.loads_done) == [2]
  expect day.line.sent_home.map(departure => departure.reason) == [:closing]
}

// A number that changes with any tick's advice or turns, any reading, and who went home when.
fn fingerprint(plan: Plan) -> Int {
  var day = Day(plan.growers()), numbers = List<Int>()
  while not day.is_over() {
    if day.now % 200 == 0 and day.line.waiting.last()?.id is some(id) {
      day.move(id, day.line.waiting.first()?.id)
    }

    if day.now % 700 == 350 and day.line.waiting.first()?.id is some(id) { day.send_home(id) }
    numbers.extend([day.advice().bar.total(), day.turns().sum(turn => turn.at), day.plant.juice()])
    day.step(if day.now / 300 % 3 == 1 { :nothing } else { :console })
  }

  numbers.extend(day.line.sent_home.map(departure => departure.grower.id * 10_000 + departure.at))
  var mixed = 0
  for number in numbers { mixed = (mixed * 31 + number) % 1_000_000_007 }
  mixed
}

// A kept day is only its moves, so it would come back as another day if one of these sums changed.
test "the same moves give the same day, on 90 days without bookings" {
  (crowd, sum) = each(
    (Crowd.quiet, 14_133_294_105),
    (Crowd.busy, 12_313_533_701),
    (Crowd.festival, 14_824_925_636),
  )
  expect List.filled_by(30, index => fingerprint(Plan { crowd, number: index + 1 })).sum() == sum
}
