// Whether another tab has the same day as this one.
part of game

// Whether two games have one day at the same moment, with the same decisions. Who was to empty the
// press only counts if it made a difference.
pub fn Game.is_same_day(self, other: Game) -> Bool {
  timed_moves(@history) == timed_moves(other.history) and @contest == other.contest
}

// Each of the owner's moves, with the number of ticks since the one before it.
fn timed_moves(history: [Run]) -> List<(Int, Move)> {
  var moves = List<(Int, Move)>(), since = 0
  for place, run in history {
    if run.move is :tick(_) { continue }
    moves.push((ticks_in(history[since..place]), run.move))
    since = place
  }

  moves
}
