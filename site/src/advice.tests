import ./helpers { usual }

const alone = Situation {
  pace: 5600,
  loads_waiting: 0,
  growers_at_risk: 0,
  backlog: minutes(10),
  is_next_blocked: false,
}

fn first_stop(situation: Situation) -> Int {
  for count in 0..120 {
    if advise(usual[..count], situation).verdict == :empty { return count }
  }

  panic("it never said to stop")
}

test "with nobody waiting, it squeezes down to a trickle" {
  // The flow is 0.6 L a minute after √200 − 1.5 minutes, which is 75.9 ticks.
  expect alone.bar().total() == 600
  expect first_stop(alone) == 76
  expect advise(usual[..30], alone).verdict == :squeeze(46)
}

test "the line raises the bar, up to the day's pace" {
  expect Situation { ..alone, loads_waiting: 2 }.bar() == Bar { line: 1200 }
  expect Situation { ..alone, loads_waiting: 2, growers_at_risk: 1 }.bar() == Bar { line: 2400 }
  expect Situation { ..alone, loads_waiting: 2, kept_waiting: 1 }.bar() == Bar { line: 2400 }

  // The flow is 5.6 L a minute after 18.8 ticks.
  crowded = Situation { ..alone, loads_waiting: 30 }
  expect crowded.bar().total() == 5600 and first_stop(crowded) == 19
  expect first_stop(Situation { ..crowded, is_next_blocked: true }) == 76
}

test "a pasteurizer that would run dry before the next load raises the bar" {
  fed = Situation { ..alone, loads_waiting: 1, backlog: minutes(5) }
  hungry = Situation { ..fed, backlog: minutes(1) }
  expect fed.bar().pasteurizer == 0 and hungry.bar().pasteurizer == 600
  expect first_stop(hungry) < first_stop(fed)
}

test "there's no advice in the first minute" {
  expect advise(usual[..each(0..6)], alone).verdict == :measuring
  expect advise(usual[..6], alone).verdict is :squeeze(_)
}
