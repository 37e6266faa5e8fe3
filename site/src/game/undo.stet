// Taking back a decision, by replaying the moves that came before it.
part of game

// One of the owner's moves, with its place in the history and what the clock showed at the time.
pub data Decision { move: Move, place: Size, at: Int }

// What Undo would take back. A booking is a promise, and going back to before it would drop it.
pub fn Game.decision_to_undo(self) -> Decision? {
  place = try @history.find_last_where(run => run.move is not :tick(_))
  move = @history[place].move
  if move is :book(_, _) { return none }

  // The clock stops when the owner's day ends, though the console's day may take more ticks.
  Decision { move, place, at: min(ticks_in(@history[..place]), @contest.owner.day.now) }
}

// Returns false, and changes nothing, if there's no decision that can be taken back.
pub fn Game.undo(edit self) -> Bool {
  // There's something to undo just when a decision has been made since the latest booking.
  claim result == any place, run in old @history {
    is_decision(run.move) and not any later in (old @history)[place..] { later.move is :book(_, _) }
  }

  claim if not result { identical(self, old self) }

  // No grower who was given a time loses it.
  claim promises(@contest.owner.day.line) == promises(old @contest.owner.day.line)

  decision = @decision_to_undo() else return false
  proof promises_stay(@contest.plan, @history, decision.place)
  self = replay(@contest.plan, @history[..decision.place]) else panic("these moves were once made")
  true
}
