// A contest together with the moves that led to it, from which it can be played again.
import json { Json }
import ./contest { Contest }
import ./growers { Plan }
import ./line { promises }
import ./settings { Control }
import ./units { Ticks }

// Everything that can change a day.
pub type Move =
  | tick(Control)
  | empty
  | extend
  | reorder(id: Int, ahead_of: Int?)
  | send_home(id: Int)
  | finish
  | book(id: Int, at: Ticks)

// Only ticks are counted, since they run out when the day ends. So no count can keep a replay busy.
pub data Run is Json { move: Move, times: Int } where times == 1 or (times > 1 and move is :tick(_))

pub type Game { pub readonly contest: Contest, pub readonly history: List<Run> = [] }
  // The history leaves nothing out: it leads to just this contest, down to the last drop.
  claim identical(replayed(@contest.plan, @history), some(@contest))

pub fn Game.new(plan: Plan) -> Game { Game { contest: Contest(plan) } }

pub fn is_possible(contest: Contest, move: Move) -> Bool {
  day = contest.owner.day
  match move {
    :tick(_) | :finish => not contest.is_over()
    :empty => day.can_empty()
    :extend => day.can_replay_extend()
    :reorder(id, _) | :send_home(id) => day.line.waiting.any(grower => grower.id == id)
    :book(id, at) => day.can_book(id, at)
  }
}

fn apply(edit contest: Contest, move: Move) {
  match move {
    :tick(control) => contest.step(control.policy)
    :empty => contest.owner.day.empty()
    :extend => contest.owner.day.extend()
    :reorder(id, ahead_of) => contest.owner.day.move(id, ahead_of)
    :send_home(id) => contest.owner.day.send_home(id)
    :finish => contest.finish()
    :book(id, at) => contest.owner.day.book(id, at)
  }
}

// Returns false, and changes nothing, if the move isn't possible now.
pub fn Game.play(edit self, move: Move) -> Bool {
  claim result == is_possible(old @contest, move)
  claim if result {
    identical(some(@contest), after(old @contest, move))
  } else {
    identical(self, old self)
  }

  if not is_possible(@contest, move) { return false }

  apply(edit @contest, move)
  if move is :tick(_) and @history.last()?.move == move {
    @history[@history.size - 1].times += 1
  } else {
    @history.push(Run { move, times: 1 })
  }

  true
}

// One of the owner's moves, with its place in the history and what the clock showed at the time.
pub data Decision { move: Move, place: Size, at: Int }

// What Undo would take back. A booking is a promise, and going back to before it would drop it.
pub fn Game.decision_to_undo(self) -> Decision? {
  place = try @history.find_last_where(run => run.move is not :tick(_))
  move = @history[place].move
  if move is :book(_, _) { return none }

  // The clock stops when the owner's day ends, though the console's day may take more ticks.
  ticks = @history[..place].sum(run => if run.move is :tick(_) { run.times } else { 0 })
  Decision { move, place, at: min(ticks, @contest.owner.day.now) }
}

// Returns false, and changes nothing, if there's no decision that can be taken back.
pub fn Game.undo(edit self) -> Bool {
  // There's something to undo just when a decision has been made since the latest booking.
  claim result == any place, run in old @history {
    is_decision(run.move) and not any later in (old @history)[place..] { later.move is :book(_, _) }
  }

  claim if not result { identical(self, old self) }

  // No grower who was given a time loses it.
  claim promises(@contest.owner.day.line) == promises(old @contest.owner.day.line)

  decision = @decision_to_undo() else return false
  proof promises_stay(@contest.plan, @history, decision.place)
  self = replay(@contest.plan, @history[..decision.place]) else panic("these moves were once made")
  true
}

// However long the day has run since a decision, Undo gives back the very game that it was made in.
// So the rest of the day, and any further Undo, go as if it had never been made.
pub fn undo_leaves_no_trace(game: Game, decision: Move, ticks: [Control]) -> ProofOnly<Bool> {
  require is_decision(decision) and is_possible(game.contest, decision)
  claim result

  var later = copy game
  _ = later.play(decision)
  for control in ticks {
    invariant later.history.size > game.history.size
      and later.history[..game.history.size] == game.history
      and later.history[game.history.size].move == decision
      and every place in game.history.size + 1..later.history.size {
        later.history[place].move is :tick(_)
      }

    _ = later.play(:tick(control))
  }

  is_undone = later.undo()
  proof_only(is_undone and identical(later, game))
}

fn is_decision(move: Move) -> Bool {
  move is :empty | :extend | :reorder(_, _) | :send_home(_) | :finish
}

// Plays the moves from 9:00. There's no game if one of them couldn't have been made.
pub fn replay(plan: Plan, history: [Run]) -> Game? {
  claim (result is none) == (replayed(plan, history) is none)
  claim if result is some(game) { game.contest.plan == plan and game.history == history }

  var contest = Contest(plan)
  for place, run in history {
    invariant contest.plan == plan and identical(replayed(plan, history[..place]), some(contest))

    for count in 0..run.times {
      invariant contest.plan == plan
        and identical(repeated(replayed(plan, history[..place]), run.move, count), some(contest))

      if not is_possible(contest, run.move) {
        proof run_stays_impossible(replayed(plan, history[..place]), run.move, count + 1, run.times)
        proof history_stays_impossible(plan, history, place + 1)
        return none
      }

      apply(edit contest, run.move)
    }
  }

  Game { contest, history }
}

// Gives what `replay` does. If the history goes on from a known game's, only the rest is played.
pub fn replay_from(known: Game, plan: Plan, history: [Run]) -> Game? {
  claim (result is none) == (replayed(plan, history) is none)
  claim if result is some(game) { game.contest.plan == plan and game.history == history }

  // The known game's last run may have grown since.
  settled = max(known.history.size - 1, 0)
  if plan == known.contest.plan and history.starts_with(known.history[..settled]) {
    var game = copy known
    for place in settled..history.size {
      for _ in (known.history.get(place)?.times else 0)..history[place].times {
        if not game.play(history[place].move) { return replay(plan, history) }
      }
    }

    if game.contest.plan == plan and game.history == history { return game }
  }

  replay(plan, history)
}

// Whether two games have one day at the same moment, with the same decisions. Who was to empty the
// press only counts if it made a difference.
pub fn Game.is_same_day(self, other: Game) -> Bool {
  timed_moves(@history) == timed_moves(other.history) and @contest == other.contest
}

// Each of the owner's moves, with the number of ticks before it.
fn timed_moves(history: [Run]) -> List<(Int, Move)> {
  var ticks = 0, moves = List<(Int, Move)>()
  for run in history {
    if run.move is :tick(_) { ticks += run.times } else { moves.push((ticks, run.move)) }
  }

  moves
}

// What a history means

fn morning(plan: Plan) -> Contest? { Contest(plan) }

fn after(contest: Contest, move: Move) -> Contest? {
  if not is_possible(contest, move) { return none }
  var next = copy contest
  apply(edit next, move)
  next
}

spec fn repeated(from: Contest?, move: Move, times: Int) -> Contest? {
  if times <= 0 { from } else { after(try repeated(from, move, times - 1), move) }
}

pub spec fn replayed(plan: Plan, history: [Run]) -> Contest? {
  last = history.last() else return morning(plan)
  repeated(replayed(plan, history[..history.size - 1]), last.move, last.times)
}

proof fn run_stays_impossible(from: Contest?, move: Move, count: Int, times: Int) {
  require 0 <= count <= times and repeated(from, move, count) is none
  claim repeated(from, move, times) is none

  if count < times { run_stays_impossible(from, move, count, times - 1) }
}

proof fn history_stays_impossible(plan: Plan, history: [Run], count: Int) {
  require 0 <= count <= history.size and replayed(plan, history[..count]) is none
  claim replayed(plan, history) is none

  if count < history.size {
    (earlier, last) = (history[..history.size - 1], history[history.size - 1])
    history_stays_impossible(plan, earlier, count)
    run_stays_impossible(none, last.move, 0, last.times)
  }
}

// Only a booking changes what has been promised.
proof fn promises_stay(plan: Plan, history: [Run], count: Int) {
  require 0 <= count <= history.size
  require every place in count..history.size { history[place].move is not :book(_, _) }
  claim keeps_promises(replayed(plan, history[..count]), replayed(plan, history))

  if count < history.size {
    (earlier, last) = (history[..history.size - 1], history[history.size - 1])
    promises_stay(plan, earlier, count)
    run_keeps_promises(replayed(plan, earlier), last.move, last.times)
  }
}

proof fn run_keeps_promises(from: Contest?, move: Move, times: Int) {
  require move is not :book(_, _)
  claim keeps_promises(from, repeated(from, move, times))

  if times > 0 { run_keeps_promises(from, move, times - 1) }
}

spec fn keeps_promises(from: Contest?, to: Contest?) -> Bool {
  later = to else return true
  earlier = from else return false
  promises(later.owner.day.line) == promises(earlier.owner.day.line)
}
