test "an owner who does nothing gains nothing, and loses nothing" (plan: Plan) {
  var contest = Contest(plan)
  contest.finish()
  expect contest.difference() == Outcome { juice: 0, sent_home: 0 }
}

test "sending someone home on a quiet day loses juice, and doesn't touch the console's day" {
  var contest = Contest(Plan { crowd: :quiet, number: 1 })
  var untouched = copy contest
  contest.owner.day.send_home(1)
  contest.finish()
  untouched.finish()
  expect contest.console == untouched.console
  expect contest.difference().juice < -40_000 and contest.difference().sent_home == 1
}

test "finishing runs both days to their own ends, whichever is later" {
  (id, is_owner_later) = each((1, true), (2, false))
  var contest = Contest(Plan { crowd: :festival, number: 82 })
  contest.owner.day.send_home(id)
  var owner = copy contest.owner.day, console = copy contest.console.day
  while not owner.is_over() { owner.step(:console) }
  while not console.is_over() { console.step(:console) }
  expect owner.now != console.now and (owner.now > console.now) == is_owner_later

  var on_the_clock = copy contest
  while not on_the_clock.is_over() { on_the_clock.step(:console) }
  contest.finish()
  expect contest.owner.day == owner and contest.console.day == console
  expect on_the_clock == contest
}

test "an owner who never empties the press has the twenty-minute timer's day" (plan: Plan) {
  var contest = Contest(plan)
  while not contest.is_over() { contest.step(:nothing) }
  expect try_timers(plan).all.last()
    == TimedDay { squeeze_minutes: 20, outcome: outcome(contest.owner.day) }
}

test "each of the report's timers squeezes for the time that it's labeled with" (plan: Plan) {
  set_time_limit(120s)
  timed = try_timers(plan).all
  expect timed.map(day => day.squeeze_minutes) == List.filled_by(20, place => place + 1)
  for timer in timed {
    var day = Day(plan.growers())
    while not day.is_over() {
      if day.plant.readings().size == timer.squeeze_minutes * 6 { day.empty() }
      day.step(:nothing)
    }

    expect timer.outcome == outcome(day)
  }
}

test "of two timers with the same liters, the best sends fewer home" {
  timers = try_timers(Plan { crowd: :busy, number: 95 })
  expect timers.all[5].outcome == Outcome { juice: 1_650_200, sent_home: 2 }
  expect timers.best
    == TimedDay { squeeze_minutes: 4, outcome: Outcome { juice: 1_650_200, sent_home: 0 } }
}

test "the console can be beaten, as the help says, by moving up whoever will leave soonest" {
  var contest = Contest(Plan { crowd: :busy, number: 8 })
  while not contest.is_over() {
    waiting = copy contest.owner.day.line.waiting
    if waiting.min_by(grower => grower.leaves_at) is some(next) {
      contest.owner.day.move(next.id, waiting[0].id)
    }

    contest.step(:console)
  }

  expect contest.difference().juice > 0 and contest.difference().sent_home < 0
}
