import ./heater { Activity }
import ./helpers { grower_with }

fn press_at_once(edit plant: Plant, id: Int, juice: Milliliters) {
  if not plant.has_free_tank() { panic("no tank is free") }
  plant.admit(grower_with(id, [[juice]]))
  if plant.has_apples() { _ = plant.squeeze() }
  if plant.has_apples() and not plant.readings().is_empty() { plant.end_load() }
}

fn run(edit plant: Plant, ticks: Int) {
  for _ in 0..ticks { plant.pasteurize() }
}

test "juice goes around until it reaches 72 degrees, and is then bagged" {
  var plant = Plant()
  press_at_once(edit plant, 0, 12_300)

  run(edit plant, 4)
  expect plant.heater.temperature == 716 and plant.heater.activity() == :reheating
  expect plant.batches[0].bagged() == 0 and plant.batches[0].sent_around == 4400
  expect plant.backlog() == 11 + 1

  run(edit plant, 1)
  expect plant.heater.activity() == :bagging and plant.batches[0].bagged() == 1100

  run(edit plant, 11)
  expect plant.is_drained() and plant.batches[0].coolest_bagged == 720
  expect (plant.batches[0].bags, plant.batches[0].remainder) == (2, 2300)
}

test "a starved heater cools, and even a last spoonful gets it hot again" {
  var plant = Plant()
  run(edit plant, 2000)
  expect plant.heater.temperature == 150 and plant.heater.activity() == :starved

  press_at_once(edit plant, 0, 15)
  run(edit plant, 142)
  expect not plant.is_drained()
  run(edit plant, 1)
  expect plant.is_drained() and plant.batches[0].remainder == 15
}

test "the pump waits for six liters while more is coming" {
  var plant = Plant()
  plant.admit(grower_with(0, [[5999, 1]]))
  _ = plant.squeeze()
  run(edit plant, 1)
  expect plant.heater.activity() == :starved
  _ = plant.squeeze()
  run(edit plant, 1)
  expect plant.heater.activity() == :reheating
}

test "the pump waits between a grower's loads too, and drains the tank after their last" {
  var plant = Plant()
  plant.admit(grower_with(0, [[2000], [1000]]))
  for activity in [Activity.starved, :reheating] {
    _ = plant.squeeze()
    plant.end_load()
    run(edit plant, 1)
    expect plant.heater.activity() == activity
  }
}

test "the backlog is every tank's juice and the time to reheat, or nothing if they're all dry" {
  var plant = Plant()
  expect plant.backlog() == 0
  for id, juice in [2200, 11_000, 4400] { press_at_once(edit plant, id, juice) }
  expect plant.backlog() == 2 + 10 + 4 + 5
}

test "a fourth grower waits for the first one's tank, and each gets their own juice" {
  var plant = Plant()
  for id, juice in [7000, 21_000, 0] { press_at_once(edit plant, id, juice) }
  run(edit plant, 10)
  expect not plant.has_free_tank()

  run(edit plant, 1)
  press_at_once(edit plant, 3, 4999)
  run(edit plant, 100)
  expect plant.batches.map(batch => (batch.tank, batch.bags, batch.remainder))
    == [(0, 1, 2000), (1, 4, 1000), (2, 0, 0), (0, 0, 4999)]
  expect plant.juice() == 32_999 and plant.is_drained()
}

test "the coolest juice that's recorded is juice that was bagged, and not an idle heater" {
  var plant = Plant()
  press_at_once(edit plant, 0, 33_000)
  run(edit plant, 34)
  plant.admit(grower_with(1, [[6000]]))
  run(edit plant, 5)
  expect plant.heater.temperature == 760 and plant.batches[1].coolest_bagged is none

  _ = plant.squeeze()
  run(edit plant, 2)
  expect plant.batches[1].coolest_bagged == 764
}

test "the latest squeeze is the last load that has any readings" {
  var plant = Plant()
  plant.admit(grower_with(0, [[900], [800, 700], [600]]))
  expect plant.latest_squeeze() is none

  for ticks in [1, 2] {
    for _ in 0..ticks { _ = plant.squeeze() }
    plant.end_load()
  }

  expect plant.latest_squeeze()
    == Squeeze { name: "Grower 0", number: 2, of: 3, readings: [800, 700] }
}
