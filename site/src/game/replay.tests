import ../helpers { Step, moves_for }

// Ximena, who is grower 0, is at the press from the start. Her first juice comes at tick 19.
test "a history with a move that couldn't have been made is refused" {
  histories: List<List<Run>> = [
    [Run { move: :tick(:console), times: 18 }, once(:empty)],
    [Run { move: :tick(:by_hand), times: 18 + 120 }, once(:extend)],
    [Run { move: :tick(:console), times: Int.max_value() }],
    [once(:send_home(0))],
    [once(:send_home(21))],
    [once(:send_home(1)), once(:send_home(1))],
    [once(:reorder(-1, 1))],
    [once(:finish), once(:finish)],
    [once(:book(0, 180))],
    [once(:book(21, 180))],
    [once(:book(1, 90))],
    [once(:book(1, 181))],
    [once(:book(1, Int.max_value() / 90 * 90))],
    [once(:book(2, 1980))],
    [once(:book(2, 180)), once(:book(1, 360))],
    [once(:book(1, 180)), once(:book(1, 360))],
    [once(:book(1, 180)), once(:send_home(1))],
    [once(:book(1, 180)), once(:reorder(1, none))],
  ]
  for history in histories { expect replay(busy_day, history) is none }
}

// `replay_from` gives the right game even without its shortcut, so only these tests would miss
// that.
test "a tab that saves at every tick of a long day is followed without going back to 9:00" {
  var other_tab = Game(Plan { crowd: :festival, number: 82 })
  var followed = copy other_tab
  while other_tab.play(:tick(:console)) {
    followed = played_on(followed, other_tab.contest.plan, other_tab.history)
      else panic("the shortcut wasn't taken")
  }

  expect followed == other_tab
}

test "the shortcut is taken after any moves, however many saves were missed" (
  plan: Plan,
  steps: List<(Step<Control>, Bool)>,
) {
  set_time_limit(120s)
  var other_tab = Game(plan), seen = Game(plan)
  for (step, is_seen) in steps {
    for move in moves_for(other_tab, step) { _ = other_tab.play(move) }
    expect played_on(seen, plan, other_tab.history) == other_tab
    if is_seen { seen = copy other_tab }
  }
}

test "a history that doesn't go on from the known one is replayed from 9:00" {
  known = replay(busy_day, [ticks(30), once(:extend), ticks(5)]) else panic("impossible")
  cases: List<(Plan, List<Run>)> = [
    (busy_day.next(), known.history),
    (busy_day, [ticks(30)]),
    (busy_day, [ticks(30), once(:extend)]),
    (busy_day, [ticks(30), once(:extend), ticks(4)]),
    (busy_day, [ticks(30), once(:extend), ticks(6, :by_hand)]),
    (busy_day, known.history + [once(:send_home(0))]),
  ]
  for (plan, history) in cases {
    expect played_on(known, plan, history) is none
    expect replay_from(known, plan, history) == replay(plan, history)
  }
}
