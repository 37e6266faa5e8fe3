// Whether another tab has the same day as this one.
part of game

// Whether two games have one day at the same moment, with the same decisions. Who was to empty the
// press only counts if it made a difference.
pub fn Game.is_same_day(self, other: Game) -> Bool {
  timed_moves(@history) == timed_moves(other.history) and @contest == other.contest
}

// Each of the owner's moves, with the number of ticks before it.
fn timed_moves(history: [Run]) -> List<(Int, Move)> {
  var ticks = 0, moves = List<(Int, Move)>()
  for run in history {
    if run.move is :tick(_) { ticks += run.times } else { moves.push((ticks, run.move)) }
  }

  moves
}
