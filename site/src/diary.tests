import ./growers { Plan }
import ./helpers { grower_with }

test "the diary has each stretch of the press's and the heater's time" {
  var diary = Diary([grower_with(0, [[6000, 5000]])])
  for _ in 0..60 { diary.step(:timer(2)) }
  expect diary.press.map(span => (span.from, span.ticks, span.spent))
    == [(0, 18, :changeover), (18, 2, :squeezing), (20, 12, :changeover), (32, 28, :idle)]

  // The heater cools from 70 to 62.8 degrees during the loading, and takes 23 ticks to reach 72.
  expect diary.heater.map(span => (span.from, span.ticks, span.spent))
    == [(0, 18, :starved), (18, 22, :reheating), (40, 10, :bagging), (50, 10, :starved)]
  expect diary.reheating_ticks() == 22
}

test "keeping a diary doesn't change the day, and it covers every tick" (
  plan: Plan,
  policy: Policy,
) {
  var diary = Diary(plan.growers()), day = Day(plan.growers()), reheating = 0
  while not day.is_over() {
    day.step(policy)
    diary.step(policy)
    if day.plant.heater.activity() == :reheating { reheating += 1 }
  }

  expect diary.day == day and diary.reheating_ticks() == reheating
  expect diary.press.sum(span => span.ticks) == day.now
  expect diary.press.filter(span => span.spent == :past_advice).sum(span => span.ticks)
    == day.past_advice_today.ticks
}
