// What a history means, and why one impossible move spoils it.
part of game

pub spec fn replayed(plan: Plan, history: [Run]) -> Contest? {
  last = history.last() else return morning(plan)
  repeated(replayed(plan, history[..history.size - 1]), last.move, last.times)
}

spec fn repeated(from: Contest?, move: Move, times: Int) -> Contest? {
  if times <= 0 { from } else { after(try repeated(from, move, times - 1), move) }
}

// `Contest.new` isn't proved to return, so `replayed` can't call it. It can call an ordinary
// function whose result is optional, since a proof reads a call that doesn't return as none.
fn morning(plan: Plan) -> Contest? { Contest(plan) }

fn after(contest: Contest, move: Move) -> Contest? {
  if not is_possible(contest, move) { return none }
  var next = copy contest
  apply(edit next, move)
  next
}

proof fn run_stays_impossible(from: Contest?, move: Move, count: Int, times: Int) {
  require 0 <= count <= times and repeated(from, move, count) is none
  claim repeated(from, move, times) is none

  if count < times { run_stays_impossible(from, move, count, times - 1) }
}

proof fn history_stays_impossible(plan: Plan, history: [Run], count: Int) {
  require 0 <= count <= history.size and replayed(plan, history[..count]) is none
  claim replayed(plan, history) is none

  if count < history.size {
    (earlier, last) = (history[..history.size - 1], history[history.size - 1])
    history_stays_impossible(plan, earlier, count)
    run_stays_impossible(none, last.move, 0, last.times)
  }
}
