fn are_same_day(one: List<Run>, other: List<Run>, other_plan: Plan = busy_day) -> Bool {
  (first, second) = (replay(busy_day, one), replay(other_plan, other))
  (first else panic("impossible")).is_same_day(second else panic("impossible"))
}

// The console empties Ximena's load after tick 52.
test "two games are the same day if they have the same moment and decisions, and went alike" {
  expect are_same_day([], []) and not are_same_day([], [], other_plan: busy_day.next())
  expect are_same_day([ticks(52)], [ticks(20, :ask), ticks(32, :by_hand)])
  expect not are_same_day([ticks(52)], [ticks(51)])
  expect not are_same_day([ticks(53)], [ticks(53, :by_hand)])

  // Each of these pairs leaves the press and the line just the same.
  expect not are_same_day([ticks(53)], [ticks(52), once(:empty), ticks(1)])
  expect not are_same_day([ticks(30), once(:extend)], [ticks(29), once(:extend), ticks(1)])
  expect not are_same_day([], [once(:reorder(2, 1)), once(:reorder(1, 2))])
}
