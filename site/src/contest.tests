test "an owner who does nothing gains nothing, and loses nothing" (plan: Plan) {
  var contest = Contest(plan)
  contest.finish()
  expect contest.difference() == Outcome { juice: 0, sent_home: 0 }
}

test "sending someone home on a quiet day loses juice, and doesn't touch the console's day" {
  var contest = Contest(Plan { crowd: :quiet, number: 1 })
  var untouched = copy contest
  contest.owner.day.send_home(1)
  contest.finish()
  untouched.finish()
  expect contest.console == untouched.console
  expect contest.difference().juice < -40_000 and contest.difference().sent_home == 1
}

test "an owner who never empties the press has the twenty-minute timer's day" (plan: Plan) {
  var contest = Contest(plan)
  while not contest.is_over() { contest.step(:nothing) }
  expect timed_days(plan).last()
    == TimedDay { squeeze_minutes: 20, outcome: outcome(contest.owner.day) }
}
