test "a plan brings its crowd, in order, each with their own name" (plan: Plan) {
  growers = plan.growers()
  expect growers.size == plan.crowd.growers
  expect Set.of(growers.map(grower => grower.name)).size == growers.size
  expect growers.count(grower => grower.arrives_at == 0) == 3

  for place, grower in growers {
    expect grower.id == place and 1 <= grower.loads.size <= 3
    expect grower.arrives_at + minutes(40) <= grower.leaves_at <= closing_time
    if place > 0 { expect growers[place - 1].arrives_at <= grower.arrives_at }
  }
}

test "a day can be played again, and the next day is different" {
  plan = Plan { crowd: :busy, number: 7 }
  expect plan.growers() == plan.growers()
  expect plan.growers() != Plan { crowd: :busy, number: 8 }.growers()
}

expect Plan { crowd: :quiet, number: 9999 }.next() == Plan { crowd: :quiet, number: 1 }
