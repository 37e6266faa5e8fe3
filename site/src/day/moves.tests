import ../growers { Plan }
import ../helpers { Step, grower_with, meddle, usual }

test "emptying twice, or before the squeeze, wastes no other load" {
  var day = Day([grower_with(0, [usual, usual])])
  day.empty()
  run(edit day, 20)
  for _ in 0..2 { day.empty() }
  expect day.plant.batches[0].loads_done == 1
}

test "whatever the owner does, each grower gets all their own juice or goes home" (
  plan: Plan,
  steps: List<Step<Policy>>,
  more_steps: List<Step<Policy>>,
) {
  growers = plan.growers()
  var day = Day(growers)

  // Only one step in eight moves the clock, so a single list would seldom get far into the day.
  for step in steps + more_steps { meddle(edit day, step) }
  day = finished(day, :console)

  served = day.plant.batches.map(batch => batch.grower)
  gone = day.line.sent_home.map(departure => departure.grower)
  expect (served + gone).sorted_by(grower => grower.id) == growers

  for batch in day.plant.batches {
    var juice = 0
    for number, load in batch.grower.loads {
      for tick in 0..batch.meter[number].size { juice += load.drip(tick) }
    }

    expect (batch.bags, batch.remainder) == (juice / 5000, juice % 5000)
  }
}

test "everyone who's served gets some juice, however hasty the owner is" (plan: Plan) {
  var day = Day(plan.growers())
  while not day.is_over() {
    day.empty()
    day.step(:timer(0))
  }

  expect day.plant.served > 0 and day.plant.batches.all(batch => batch.bagged() > 0)
}

test "an owner who empties just when advised has the console's own day" (plan: Plan) {
  var day = Day(plan.growers())
  while not day.is_over() {
    if day.is_due(:console) { day.empty() }
    day.step(:nothing)
  }

  expect day == finished(Day(plan.growers()), :console)
}
