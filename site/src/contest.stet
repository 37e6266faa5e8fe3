// The owner's day, beside the same day as it would go with the console left alone.
import ./day { Day, Policy, work_left }
import ./diary { Diary }
import ./growers { Plan }
import ./line { Line, promises }
import ./units { minutes, whole_tenths }

pub data Contest { plan: Plan, owner: Diary, console: Diary }

pub fn Contest.new(plan: Plan) -> Contest {
  morning = Diary(plan.growers())
  Contest { plan, owner: morning, console: morning }
}

// The policy is for the owner's day. Whichever day ends first waits for the other.
pub fn Contest.step(edit self, policy: Policy) {
  // In both days, a squeeze ends just when it's due.
  claim if old @owner.day.stage == :squeezing {
    (@owner.day.stage != :squeezing) == old @owner.day.is_due(policy)
  }

  claim if old @console.day.stage == :squeezing {
    (@console.day.stage != :squeezing) == old @console.day.is_due(:console)
  }

  // Every tick brings the end nearer, even if one of the days is over.
  claim if not old @is_over() { @work_left() < old @work_left() }

  @owner.step(policy)
  @console.step(:console)
}

pub fn Contest.is_over(self) -> Bool { @owner.day.is_over() and @console.day.is_over() }

// The work that's left in the two days together. It's opaque so that the proof that `finish` ends
// is a short one, from the claims here and on `step`, whatever goes on inside a day.
spec fn Contest.work_left(self) -> (Int, Int, Int) {
  opaque

  claim result.0 >= 0 and result.1 >= 0 and result.2 >= 0

  (ours, theirs) = (work_left(@owner.day), work_left(@console.day))
  (ours.0 + theirs.0, ours.1 + theirs.1, ours.2 + theirs.2)
}

pub fn Contest.finish(edit self) {
  // Neither day is cut short, whichever runs later.
  claim @owner.day.is_over() and @console.day.is_over()
  claim terminates
  claim Line.book never called
  claim promises(@owner.day.line) == promises(old @owner.day.line)

  while not @is_over() {
    invariant promises(@owner.day.line) == promises(old @owner.day.line)
    decreases (@work_left().0, @work_left().1, @work_left().2)

    @step(:console)
  }
}

pub data Outcome { juice: Int, sent_home: Int }

pub fn outcome(day: Day) -> Outcome {
  // A day's score is all the juice that was metered, to a tenth of a liter, and all who went home.
  claim result.juice
    == day.plant.batches.sum(batch => batch.meter.sum(readings => readings.sum())) / 100 * 100
  claim result.sent_home == day.line.sent_home.size

  Outcome { juice: whole_tenths(day.plant.juice()), sent_home: day.line.sent_home.size }
}

// What the owner has made of the day, less what the console alone has.
pub fn Contest.difference(self) -> Outcome {
  claim result.juice == outcome(@owner.day).juice - outcome(@console.day).juice
  claim result.sent_home == @owner.day.line.sent_home.size - @console.day.line.sent_home.size

  (ours, theirs) = (outcome(@owner.day), outcome(@console.day))
  Outcome { juice: ours.juice - theirs.juice, sent_home: ours.sent_home - theirs.sent_home }
}

pub data TimedDay { key squeeze_minutes: Int, outcome: Outcome }

// How the whole day would have gone with every load squeezed for the same time.
fn timed_outcome(plan: Plan, squeeze_minutes: Int) -> Outcome {
  var day = Day(plan.growers())
  while not day.is_over() { day.step(:timer(minutes(squeeze_minutes))) }
  outcome(day)
}

pub data Timers { all: List<TimedDay>, best: TimedDay }

pub fn try_timers(plan: Plan) -> Timers {
  // Every timer is tried, and the best is one of them, with its own figures.
  claim result.all.size == 20 and result.all.has(result.best)
  claim every place, day in result.all {
    day.squeeze_minutes == place + 1 and day.outcome == timed_outcome(plan, day.squeeze_minutes)
  }

  // None makes more liters than the best. A tie goes to the fewest sent home, then the shortest.
  claim every day in result.all { day.outcome.juice <= result.best.outcome.juice }
  claim every day in result.all {
    if day.outcome.juice == result.best.outcome.juice {
      (result.best.outcome.sent_home, result.best.squeeze_minutes)
        <= (day.outcome.sent_home, day.squeeze_minutes)
    }
  }

  all = List.filled_by(20, place => TimedDay {
    squeeze_minutes: place + 1,
    outcome: timed_outcome(plan, place + 1),
  })

  best = all.min_by(day => (-day.outcome.juice, day.outcome.sent_home, day.squeeze_minutes))
    else panic("there are twenty timers")
  Timers { all, best }
}
