import ./apples { Load }
import ./day { Day }
import ./growers { Grower, Plan, closing_time }
import ./helpers { grower_with }
import ./units { Milliliters, minutes }

fn offer(minute: Int, at_risk: List<Int>) -> Offer { Offer { at: minutes(minute), at_risk } }

test "the suggestion names fewest, and is the earliest of those" {
  offers = [offer(30, [1, 2]), offer(45, [2]), offer(60, [1, 2, 3]), offer(75, [1])]
  expect suggestion(offers) == offers[1] and suggestion([]) is none
}

test "a time names those whom it puts at risk, and nobody who's at risk already" {
  // The turns are at 9:22, 9:33, 9:33 and 9:44, so only grower 2 is too late.
  var day = Day([
    grower_with(0, [[900], [900]]),
    grower_with(1, [[900]]),
    grower_with(2, [[900]], leaves_at: minutes(30)),
    grower_with(3, [[900]], leaves_at: minutes(44)),
    grower_with(4, [[900]]),
  ])
  expect day.offers(4)[..2] == [offer(30, [3]), offer(45, [])]

  // Nobody is offered a time who's at the press, booked already or not there at all.
  day.book(4, minutes(45))
  expect day.offers(each(0, 4, 5)).is_empty()
}

fn at_risk(day: Day) -> List<Int> {
  day.turns().filter(turn => turn.is_too_late).map(turn => turn.id)
}

// Really makes each booking that the day allows, and looks at the line.
fn tried_offers(day: Day, id: Int) -> List<Offer> {
  var found = List<Offer>()
  for at in 0..closing_time by minutes(5) {
    if not day.can_book(id, at) { continue }
    var booked = copy day
    booked.book(id, at)
    found.push(Offer { at, at_risk: at_risk(booked).filter(other => not at_risk(day).has(other)) })
  }

  found
}

// The same growers, but for what the console can't have seen of this day so far.
fn disguised(growers: [Grower], day: Day) -> List<Grower> {
  growers.filter(grower => grower.arrives_at <= day.now).map(grower => {
    meter = day.plant.batches.first_where(batch => batch.grower.id == grower.id)?.meter
      else List.filled(grower.loads.size, List<Milliliters>())
    Grower {
      ..grower,
      variety: :mcintosh,
      ripeness: :soft,
      loads: meter.map(seen => Load(seen + [7777])),
    }
  })
}

// The owner waits for some ticks, picks a grower in line, and books them for one of their times.
data Round { ticks: u8, place: u8, choice: u8 }

fn played(growers: [Grower], rounds: [Round]) -> Day {
  var day = Day(growers)
  for round in rounds {
    for _ in 0..round.ticks { day.step(:console) }
    id = day.line.waiting.get(round.place % 3)?.id else continue
    if day.offers(id).get(round.choice % 8) is some(chosen) { day.book(id, chosen.at) }
  }

  day
}

type Rounds = List<Round> where it.size <= 16

test "each offer says what booking it would really do" (plan: Plan, rounds: Rounds) {
  day = played(plan.growers(), rounds)
  for grower in day.line.waiting { expect day.offers(grower.id) == tried_offers(day, grower.id) }
}

test "offers and advice are the same whatever the apples hold, and whoever is still to come" (
  plan: Plan,
  rounds: Rounds,
) {
  day = played(plan.growers(), rounds)
  other = played(disguised(plan.growers(), day), rounds)
  expect (other.now, other.advice(), other.turns()) == (day.now, day.advice(), day.turns())
  for grower in day.line.waiting { expect other.offers(grower.id) == day.offers(grower.id) }
}
