// Playing a history again, to get its game back.
part of game

// Plays the moves from 9:00. There's no game if one of them couldn't have been made.
pub fn replay(plan: Plan, history: [Run]) -> Game? {
  claim (result is none) == (replayed(plan, history) is none)
  claim if result is some(game) { game.contest.plan == plan and game.history == history }

  var contest = Contest(plan)
  for place, run in history {
    invariant contest.plan == plan and identical(replayed(plan, history[..place]), some(contest))

    for count in 0..run.times {
      invariant contest.plan == plan
        and identical(repeated(replayed(plan, history[..place]), run.move, count), some(contest))

      if not is_possible(contest, run.move) {
        proof run_stays_impossible(replayed(plan, history[..place]), run.move, count + 1, run.times)
        proof history_stays_impossible(plan, history, place + 1)
        return none
      }

      apply(edit contest, run.move)
    }
  }

  Game { contest, history }
}

// Gives what `replay` does, by a shortcut if the history goes on from a known game's. A tab follows
// another's save at every tick, and would fall behind if it began each one from 9:00.
pub fn replay_from(known: Game, plan: Plan, history: [Run]) -> Game? {
  claim (result is none) == (replayed(plan, history) is none)
  claim if result is some(game) { game.contest.plan == plan and game.history == history }

  // It only starts from 9:00 once the shortcut has been tried.
  claim before replay(_, _) { played_on(known, plan, history) returned none }

  played_on(known, plan, history) else replay(plan, history)
}

// The known game, with just the moves that the history adds to it. This is none for another day,
// for a history that has parted from the known one, as after an undo, and for an impossible move.
fn played_on(known: Game, plan: Plan, history: [Run]) -> Game? {
  claim if result is some(game) { game.contest.plan == plan and game.history == history }
  claim never uses Contest.new

  // The known game's last run may have grown since.
  settled = max(known.history.size - 1, 0)
  if plan != known.contest.plan or not history.starts_with(known.history[..settled]) { return none }

  var game = copy known
  for place in settled..history.size {
    for _ in (known.history.get(place)?.times else 0)..history[place].times {
      if not game.play(history[place].move) { return none }
    }
  }

  // That run may instead have been cut short, undone or replaced.
  if game.contest.plan == plan and game.history == history { game } else { none }
}
