import ./day { Day, Policy }
import ./growers { Plan }
import ./helpers { Step, chosen_grower, chosen_time, grower_with, meddle }
import ./settings { Control }
import ./units { Milliliters }

// A day whose growers are all there at 9:00, with these numbers of loads.
fn day_of(loads: [Int], juice: Milliliters = 900, leaves_at: Ticks = closing_time) -> Day {
  Day(List.filled_by(loads.size, id => {
    grower_with(id, List.filled(loads[id], [juice]), leaves_at: leaves_at)
  }))
}

// With its changeover, each load takes just 15 minutes.
const steady: Policy = :timer(minutes(10))

fn run_to(edit day: Day, time: Int, policy: Policy = steady) {
  while day.now < time and not day.is_over() { day.step(policy) }
}

fn in_line(day: Day) -> List<Int> { day.line.in_order(day.now).map(grower => grower.id) }

fn started(day: Day) -> List<Int> { day.plant.batches.map(batch => batch.grower.id) }

fn bookable_minutes(day: Day, id: Int) -> List<Int> {
  List
    .filled_by(closing_time + 1, at => Int(at))
    .filter(at => day.can_book(id, at))
    .map(at => at / minutes(1))
}

test "a booking is on a quarter hour, has half an hour's notice and ends by 15:00" {
  (now, first) = each((0, 30), (1, 45), (90, 45), (91, 60))
  var day = day_of([3, 2])
  run_to(edit day, now)
  expect bookable_minutes(day, 1) == List.filled_by((330 - first) / 15 + 1, n => first + n * 15)
  expect not day.can_book(1, Int.max_value() / 90 * 90)
}

test "a booking may touch another but not overlap it, even once that one has been started" {
  var day = day_of([1, 3, 3, 2])
  day.book(2, minutes(60))
  expect bookable_minutes(day, 3)[..2] == [30, 105]
  run_to(edit day, minutes(60))
  expect started(day) == [0, 1, 2] and bookable_minutes(day, 3).first() == 105
}

test "a booking can't be changed or made twice, and its grower can't be moved or sent home" {
  var day = day_of([3, 1, 1, 1], leaves_at: minutes(90))
  day.book(1, minutes(30))
  run_to(edit day, minutes(each(0, 30, 45)))
  promised = copy day
  day.book(1, minutes(120))
  day.move(1, none)
  day.send_home(1)
  expect day == promised
}

test "booked growers rejoin at their times, and nobody can be put ahead of them" {
  var day = day_of([4, 1, 1, 1, 1])
  day.book(2, minutes(45))
  day.book(4, minutes(30))
  run_to(edit day, minutes(30) - 1)
  expect in_line(day) == [1, 3]
  expect day.line.away(day.now).map(booking => booking.grower.id) == [4, 2]
  run_to(edit day, minutes(30))
  expect in_line(day) == [4, 1, 3] and day.line.away(day.now).size == 1
  run_to(edit day, minutes(45))
  day.move(3, each(4, 2))
  expect in_line(day) == [4, 2, 3, 1]

  // The grower at the press finishes all four loads first.
  run_to(edit day, closing_time)
  expect started(day) == [0, 4, 2, 3, 1]
  expect day.line.bookings.map(booking => booking.started_at) == [minutes(60), minutes(75)]
}

test "a press that's free at the promised time is theirs, and one that's free sooner isn't held" {
  (squeeze, order) = each((minutes(10), [0, 1, 3, 2]), (minutes(10) - 1, [0, 1, 2, 3]))
  var day = day_of([1, 1, 1, 1])
  day.book(3, minutes(30))
  run_to(edit day, closing_time, :timer(squeeze))
  expect started(day) == order
}

test "a booked grower outlasts their deadline, and waits for a tank even past 15:00" {
  late = List.filled_by(3, id => grower_with(id + 2, [[400_000]], arrives_at: minutes(328)))
  var day = Day([grower_with(0, [[900]]), grower_with(1, [[900]], leaves_at: 5)] + late)
  day.book(1, minutes(345))
  run_to(edit day, closing_time + 1, :timer(1))
  expect day.stage == :idle and in_line(day) == [1]
  run_to(edit day, 2 * closing_time)
  expect day.is_over() and day.plant.served == 5 and day.line.sent_home.is_empty()
}

test "a grower who's away adds nothing to the bar, and one who's back brings the line in reach" {
  // The press can't be free before 9:40, and grower 2 leaves at 9:35.
  var day = day_of([4, 2, 1], leaves_at: minutes(35))
  day.book(1, minutes(30))
  (now, counts) = each((minutes(30) - 1, (2, 0, 0)), (minutes(30), (1 + 2 + 1, 1, 1)))
  run_to(edit day, now)
  seen = day.situation()
  expect (seen.loads_waiting, seen.growers_at_risk, seen.kept_waiting) == counts
  expect seen.is_line_too_late == (now < minutes(30))
}

test "of equal waits, the longest is the earliest booking's" {
  var day = day_of([3, 1, 1, 1])
  for (id, minute) in [(1, 45), (2, 30), (3, 120)] { day.book(id, minutes(minute)) }
  expect longest_wait(day.line.bookings) is none
  run_to(edit day, closing_time)
  expect day.line.bookings.map(booking => booking.started_at) == [270, 360, 720]
  expect longest_wait(day.line.bookings) == Wait { name: "Grower 2", ticks: minutes(15) }
}

// Takes a tick, and checks whoever it starts against a plain record of what was promised.
fn watched_step(edit day: Day, promised: Map<Int, Int>, policy: Policy) {
  before = started(day)
  day.step(policy)
  owed = promised.keys()
    .filter(id => promised.get(id).map(at => at <= day.now) == true and not before.has(id))
  first_owed = owed.min_by(id => promised.get(id) else panic("it was promised"))

  if started(day).get(before.size) is some(id) {
    expect if first_owed is none { not promised.has(id) } else { first_owed == id }
    expect day.line.bookings.all(
      booking => booking.grower.id != id or booking.started_at == day.now
    )
  } else if first_owed is not none {
    expect day.stage != :idle or not day.plant.has_free_tank()
  }
}

test "whatever the owner does, a booked grower is served once, in turn and never early" (
  plan: Plan,
  steps: List<Step<Policy>>,
  more_steps: List<Step<Policy>>,
  last_control: Control,
) {
  set_time_limit(120s)
  growers = plan.growers()
  var day = Day(growers), promised = Map<Int, Int>()

  // Only one step in eight moves the clock, so a single list would seldom get far into the day.
  for step in steps + more_steps {
    match step {
      :wait(ticks, policy) => for _ in 0..ticks { watched_step(edit day, promised, policy) }
      :book(who, time) => {
        (id, at) = (chosen_grower(day, who), chosen_time(day, time))
        if day.can_book(id, at) { promised[id] = at }
        day.book(id, at)
      }
      else => meddle(edit day, step)
    }
  }

  while not day.is_over() { watched_step(edit day, promised, last_control.policy) }
  gone = day.line.sent_home.map(departure => departure.grower.id)
  expect (started(day) + gone).sorted() == growers.map(grower => grower.id)
  expect day.plant.is_drained() and not gone.any(id => promised.has(id))
}
