// Why Undo leaves no trace, and drops no booking.
part of game

// However long the day has run since a decision, Undo gives back the very game that it was made in.
// So the rest of the day, and any further Undo, go as if it had never been made.
pub fn undo_leaves_no_trace(game: Game, decision: Move, ticks: [Control]) -> ProofOnly<Bool> {
  require is_decision(decision) and is_possible(game.contest, decision)
  claim result

  var later = copy game
  _ = later.play(decision)
  for control in ticks {
    invariant later.history.size > game.history.size
      and later.history[..game.history.size] == game.history
      and later.history[game.history.size].move == decision
      and every place in game.history.size + 1..later.history.size {
        later.history[place].move is :tick(_)
      }

    _ = later.play(:tick(control))
  }

  is_undone = later.undo()
  proof_only(is_undone and identical(later, game))
}

fn is_decision(move: Move) -> Bool {
  move is :empty | :extend | :reorder(_, _) | :send_home(_) | :finish
}

// Only a booking changes what has been promised.
proof fn promises_stay(plan: Plan, history: [Run], count: Int) {
  require 0 <= count <= history.size
  require every place in count..history.size { history[place].move is not :book(_, _) }
  claim keeps_promises(replayed(plan, history[..count]), replayed(plan, history))

  if count < history.size {
    (earlier, last) = (history[..history.size - 1], history[history.size - 1])
    promises_stay(plan, earlier, count)
    run_keeps_promises(replayed(plan, earlier), last.move, last.times)
  }
}

proof fn run_keeps_promises(from: Contest?, move: Move, times: Int) {
  require move is not :book(_, _)
  claim keeps_promises(from, repeated(from, move, times))

  if times > 0 { run_keeps_promises(from, move, times - 1) }
}

spec fn keeps_promises(from: Contest?, to: Contest?) -> Bool {
  later = to else return true
  earlier = from else return false
  promises(later.owner.day.line) == promises(earlier.owner.day.line)
}
