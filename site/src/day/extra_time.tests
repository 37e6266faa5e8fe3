import ../helpers { grower_with, slow, usual }

fn run_until_due(edit day: Day) {
  while not day.is_due(:console) { day.step(:console) }
}

test "each press adds two minutes past the advice, and its juice is counted" {
  var day = Day([grower_with(0, [usual, usual])])
  run_until_due(edit day)
  advised = day.ticks_squeezed()
  for _ in 0..2 { day.extend() }
  run_until_due(edit day)
  expect day.ticks_squeezed() == advised + 24
  expect day.past_advice_today
    == PastAdvice { ticks: 24, juice: usual[advised..advised + 24].sum() }

  // The next load goes back to the console's own timing.
  day.empty()
  run_until_due(edit day)
  expect day.unused_extra_time == 0 and day.past_advice_today.ticks == 24
}

// Alone, the load should run to twenty minutes. The advice comes sooner once there's a line.
test "time that there seemed to be no room for is still given if the advice comes sooner" {
  var day = Day([grower_with(0, [slow]), grower_with(1, [usual, usual, usual], arrives_at: 80)])
  run(edit day, 18 + 60)
  day.extend()
  expect day.advice().verdict == :squeeze(60) and day.extra_time(:console) == :no_room
  expect day.can_extend(:console)

  run(edit day, 2)
  expect day.extra_time(:console) == :expected(12)
  run_until_due(edit day)
  expect day.past_advice_today.ticks == 12 and day.extra_time(:console) == :not_asked_for
}

test "with no forecast, the extra time can be all that's left of the twenty minutes" {
  var day = Day([grower_with(0, [usual])])
  run(edit day, 18 + 3)
  for _ in 0..10 { day.extend() }
  expect day.advice().verdict == :measuring and day.extra_time(:console) == :expected(117)
  expect not day.can_extend(:console)
}

test "by hand, extra time can't be asked for and isn't shown" {
  var day = Day([grower_with(0, [usual])])
  run_until_due(edit day)
  day.extend()
  expect day.can_extend(:console) and day.extra_time(:console) == :expected(12)
  expect not day.can_extend(:nothing) and day.extra_time(:nothing) == :not_asked_for
}
